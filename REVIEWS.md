# Reviews

## 2027-01-09, of commit 88b7590

A slash means Walk on. To start at another morning, use "New week" in the help.

### What was tried

- Every way to play each scene, at every step of one mixed week from each of the 365 Mondays (4.4 million positions), comparing her belief, her order, the bars and their heading.
- Eight random weeks by the keys in Chromium, with a reload at each ending. The proved rules on the drop, mishaps, six moves and the job all held there.
- Her longest passages in 16 window sizes, dark mode, double clicks, a held Enter, keys under a dialog, odd numbers for a new week, two tabs, full storage, and saves that were cut short or from another edition.
- All of both voices' lines, read against the notices and against each place. His give no notice away.

### Bugs, worst first

**1. At the platform's edge she feels only empty air, and orders him forward.**
- Input: morning 32. Go through six scenes, then Stop, Go. The train is there, and she has just said that it could be a sheer drop. Morning 23 with Refuse, Go does the same. The way is clear at the train on 18 mornings.
- Right answer: she finds the door, or the train's floor, before she says Forward. SPEC.md has her conclusions come from what she senses, and empty air at that spot is how she knows the drop: "I reach for the door, and go on reaching. […] There's nothing here but air."
- What it did: her whole passage is "I sweep a foot and then a hand through a good deal of empty air." She then says, "There's nothing there. Forward." So the story reads as if she had found the drop and ordered him over it. Nobody is hurt. Her cane finds the same empty air there.

**2. A double click on "Tomorrow" makes the next day's first move.**
- Input: a window of 1920 by 950. On morning 2, Go through all seven scenes and board. Click "Tomorrow" twice, 150 ms apart, without moving the pointer. It also happens at 1366 by 820, 1280 by 720 and 360 by 640, but didn't at 1440 by 900 or 390 by 760.
- Right answer: Tuesday opens at the forecourt with no move made, and 7 min 30 s to spare. The player has chosen nothing, and hasn't seen the scene. A double click on "Walk on" makes no move.
- What it did: it played and saved a Go. Tuesday's first words from her are "He goes, so I go. Then something hits me in the forehead", with 4 min to spare. That costs Not a scratch and Understood, unless the day is restarted.

**3. The heading says "She overrules you" when she has just followed him.**
- Input: morning 13. Refuse, Refuse, and she asks to be shown. Veer.
- Right answer: any heading but that one. README.md says that she presses on exactly when she overrules you, and here she let him have his way.
- What it did: he takes her round the luggage, she says "He draws a neat curve, and I follow it", and the scene ends. Below that, the heading changes from "She isn't sure" to "She overrules you".

### For the owner to decide

README.md names both of these gaps.

- **An old save can lose four days without a word.** Take an edition 2 save of a finished week from morning 1, with only Go but for Stop, Go at Monday's train. It opens at Monday's train, and nothing says why. The next move overwrites the old save, and no copy is kept. Should the player be told?
- **An old save that's kept whole can look back differently.** Take an edition 2 save of morning 61, with Stop, Go / Go / Stop, Go / Go / Go / Go / Refuse, Refuse, Veer. At the train, "She thinks" was "nothing at all" before the drop's rule, and is now "luggage". Understood goes by that guess.
