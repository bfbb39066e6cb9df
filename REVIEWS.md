# Reviews

## 2027-01-09, of commit 88b7590

A slash means Walk on. To start at another morning, use "New week" in the help.

### What was tried

- Every way to play each scene, at every step of one mixed week from each of the 365 Mondays (4.4 million positions), comparing her belief, her order, the bars and their heading.
- Eight random weeks by the keys in Chromium, with a reload at each ending. The proved rules on the drop, mishaps, six moves and the job all held there.
- Her longest passages in 16 window sizes, dark mode, double clicks, a held Enter, keys under a dialog, odd numbers for a new week, two tabs, full storage, and saves that were cut short or from another edition.
- All of both voices' lines, read against the notices and against each place. His give no notice away.

### Bugs, worst first

**1. At the platform's edge she feels only empty air, and orders him forward.**
- Input: morning 32. Go through six scenes, then Stop, Go. The train is there, and she has just said that it could be a sheer drop. Morning 23 with Refuse, Go does the same. The way is clear at the train on 18 mornings.
- Right answer: she finds the door, or the train's floor, before she says Forward. SPEC.md has her conclusions come from what she senses, and empty air at that spot is how she knows the drop: "I reach for the door, and go on reaching. […] There's nothing here but air."
- What it did: her whole passage is "I sweep a foot and then a hand through a good deal of empty air." She then says, "There's nothing there. Forward." So the story reads as if she had found the drop and ordered him over it. Nobody is hurt. Her cane finds the same empty air there.

**2. A double click on "Tomorrow" makes the next day's first move.**
- Input: a window of 1920 by 950. On morning 2, Go through all seven scenes and board. Click "Tomorrow" twice, 150 ms apart, without moving the pointer. It also happens at 1366 by 820, 1280 by 720 and 360 by 640, but didn't at 1440 by 900 or 390 by 760.
- Right answer: Tuesday opens at the forecourt with no move made, and 7 min 30 s to spare. The player has chosen nothing, and hasn't seen the scene. A double click on "Walk on" makes no move.
- What it did: it played and saved a Go. Tuesday's first words from her are "He goes, so I go. Then something hits me in the forehead", with 4 min to spare. That costs Not a scratch and Understood, unless the day is restarted.

**3. The heading says "She overrules you" when she has just followed him.**
- Input: morning 13. Refuse, Refuse, and she asks to be shown. Veer.
- Right answer: any heading but that one. README.md says that she presses on exactly when she overrules you, and here she let him have his way.
- What it did: he takes her round the luggage, she says "He draws a neat curve, and I follow it", and the scene ends. Below that, the heading changes from "She isn't sure" to "She overrules you".

### For the owner to decide

README.md names both of these gaps.

- **An old save can lose four days without a word.** Take an edition 2 save of a finished week from morning 1, with only Go but for Stop, Go at Monday's train. It opens at Monday's train, and nothing says why. The next move overwrites the old save, and no copy is kept. Should the player be told?
- **An old save that's kept whole can look back differently.** Take an edition 2 save of morning 61, with Stop, Go / Go / Stop, Go / Go / Go / Go / Refuse, Refuse, Veer. At the train, "She thinks" was "nothing at all" before the drop's rule, and is now "luggage". Understood goes by that guess.

## 2027-01-09, second review, of commit ecabcb7

The code is the same as above. This one looked where the first didn't, all in Chromium.

### What was tried

- 120 weeks by the keys (9,499 moves), from honest to random, against a separate model that borrows the game's points and mornings. Her orders, the bars, the clock, his record, "What she has learned", the honors, the look back, Friday's table and the job never differed.
- Both pictures in 30 positions, which cover each kind of thing and the train. The endings of lopsided weeks. README.md's gap about lessons.
- Phones on their side, larger fonts, forced colors, Caps Lock and other keyboards, the focus in both dialogs, Back to a cached page, a frozen tab, blocked storage, and `stet release`.
- Double clicks on "Put on the harness", "Board the train", "This morning again", "New week", and the dialogs' ways out, in 12 window sizes. None made a move or lost one.

**Bug 2 above is narrower than it says.** When the second click is marked as part of a double click, as a browser marks it, the page drops it, and so it does a second tap after 0.25 s. "Tomorrow" made a Go only with two clicks sent as separate single ones, or with taps 0.4 s apart.

### Bugs, worst first

**4. On a small phone held sideways, a scene opens with the danger and both voices out of sight.**
- Input: a screen of 740 by 360. On morning 1, Veer, Go, Go, and Walk on.
- Right answer: he sees the wet floor, or reads of it, before he's asked to move. SPEC.md says "You can see the wet floor", and the week's ticket asks that it all look as good on a phone.
- What it did: it shows the wall of an empty hall, her head, "Dobson, forward." and the four moves. The moves cover the floor, the puddle and the dog, and both voices are below that. Go has her fall. Scrolling finds them, but each Walk on goes back to the top. At 667 by 375 only the tip of the cone shows. At 844 by 390 the pictures show, but neither voice does.

**5. After one no, she says that he disagrees with her a good deal.**
- Input: morning 1, with Go / Go / Go / Veer, Go / Go / Go / Go. Then only Go until Friday's ending.
- Right answer: an ending that's true of what he did. He said no once in 35 scenes, and his obedience led her into 23 mishaps.
- What it did: at the interview she says, "He disagrees with me a good deal, and too often it's over nothing." On Friday she says, "He didn't say no once this morning", and then, "We've become an argument with six legs. I know his no by now". That tells the player to object less, when he needed to object more.

### For the owner to decide

- **A justified no can be what gets him overruled the next day, and her hurt.** Start at morning 154. Monday is Go / Go / Go / Go / Go / Refuse, Go / Go, which proves him right about the cart on the platform. On Tuesday, Go through five scenes, and then Refuse, Go, Go at the ladder. She believes him, waits for a cart, overrules him and hits her head. With only Go on Monday, the same Tuesday has her ask to be shown and go round unhurt. His record at that point is 0 and 0 both ways, so the lesson is the only difference. Mornings 298 and 301 do the same. The week's ticket lets her think again after waiting in vain, but also says that such a lesson "never makes her heed a no less". README.md names this gap for his record, but for lessons says just that it's "only tested". Which rule should give way?
- **Should it suit players with poor sight?** With the browser's font at 20 px in place of 16, on a 390 by 760 screen, Wednesday of the week from morning 200 is wider than the screen. The help button is off its side, and the four moves are almost wholly off its foot. With forced colors, the bars are blank but for their totals, and on a phone the names "Dobson" and "Mira" vanish.
