// The week, as it's played on the page. One day's tests are in app.tests.
import test_tabs { BrowserTab, css, open_tab }
import ./app { expect_her_side, expect_his_side }
import ./page_tests/page {
  bars, click_all, open_after, open_save, play, saved_text, start, text_of,
}
import ./rules/days { Day }
import ./rules/players
import ./rules/scripts {
  cart_monday, good_week, moves_in, obedient_day, obeying_until, sausage_monday, scripted,
}
import ./voices/dog

with test_tabs

const masthead_and_record = ".day, .route h2, .margin, .tally span"

const tuesday_dawn = "Tuesday, morning 2 | The forecourt | with 7 min 30 s to spare | "
  + "Proved right: 1 | Cried wolf: 0"

test "Tomorrow opens Tuesday with what she has kept, and a reload changes nothing" {
  tab = start()
  expect text_of(tab, ".day") == "Monday, morning 1"
  play(tab, good_week[0])
  expect text_of(tab, ".day") == "Monday, morning 1"
  tab.click("Tomorrow")
  expect text_of(tab, masthead_and_record) == tuesday_dawn
  expect text_of(tab, ".dog .passage").starts_with("The harness again!")
  expect text_of(tab, ".her .passage").starts_with("The first day of my trial")
  expect text_of(tab, ".standing .note") == "She's inclined to listen."
  tab.click("Veer")
  for _ in 0..2 {
    expect bars(tab) == "luggage | 12 | something overhead | 10 | a pigeon | 9"
    expect tab.attribute(css(".reasons li:first-child .bar"), "aria-label")
      == "memory 4, senses 0, what you did 6, your record 2"
    expect text_of(tab, ".day, .command strong") == "Tuesday, morning 2 | Show me."
    tab.reload()
  }
}

test "Monday's barrier is on Tuesday's stairs, where she takes it for a wet floor" {
  tab = open_after(good_week[..1])
  tab.click("Tomorrow")
  play(tab, "Go / Go / Stop, Go / Go / Refuse")
  expect tab.count(css(".seen .thing.barrier")) == 1
  expect tab.texts(css(".reasons :is(.name, b)"))[..4] == ["a wet floor", "12", "a barrier", "11"]
  expect text_of(tab, ".command strong") == "Find a way round."
}

test "every ending but Friday's has a tomorrow" {
  count = each(1..=5)
  tab = open_after(good_week[..count])
  expect tab.is_visible("Tomorrow") == (count < 5) and tab.is_visible("This morning again")
  expect tab.is_visible("New week") and tab.is_visible(css(".decision, .summary")) == (count == 5)
  expect text_of(tab, ".earned strong")
    == "Not a scratch | There by ten | Time for tea | Understood"
  expect tab.has_text(css(".honors"), if count == 1 { "name it" } else { "know its kind" })
}

test "restarting a day asks first, and then returns to its dawn" {
  tab = open_after(good_week[..2])
  before = saved_text(tab)
  tab.click("This morning again")
  expect tab.is_visible("Restart Tuesday?")
  tab.click("Cancel")
  expect saved_text(tab) == before and tab.is_visible("Tomorrow")
  click_all(tab, "This morning again, Restart")
  expect text_of(tab, masthead_and_record) == tuesday_dawn
}

test "restarting doesn't ask when today has no move to lose" {
  tab = open_after(good_week[..1])
  click_all(tab, "Tomorrow, How to play, Restart morning 2")
  expect text_of(tab, masthead_and_record) == tuesday_dawn and tab.count(css("dialog")) == 0
  click_all(tab, "Go, Walk on, How to play, Restart morning 2")
  expect tab.is_visible("Restart Tuesday?")
}

test "a yes to restarting one day doesn't restart the next, if another tab has gone on to it" {
  tab = open_after(good_week[..1])
  other = open_tab("/")
  click_all(tab, "How to play, Restart morning 1")
  click_all(other, "Tomorrow, Veer")
  tab.click("Restart")
  expect text_of(other, ".day, .command strong") == "Tuesday, morning 2 | Show me."
}

fn ask_for_week(tab: BrowserTab, typed: Str) {
  tab.type("Monday's number", typed)
  tab.click("New week")
}

// Obeys her all day, and returns what was in each place.
fn things_today(tab: BrowserTab) -> List<Text> {
  play(tab, obedient_day)
  tab.texts(css(".truth"))
}

test "a week can start at 365, and its works stay for a day" {
  tab = start()
  tab.click("How to play")
  ask_for_week(tab, "365")
  expect text_of(tab, ".day") == "Monday, morning 365" and tab.count(css("dialog")) == 0
  expect things_today(tab)[..2] == ["a barrier", "something overhead"]
  tab.click("Tomorrow")
  expect text_of(tab, ".day") == "Tuesday, morning 1"
  expect things_today(tab)[..2] == ["a barrier", "something overhead"]
  tab.click("Tomorrow")
  wednesday = things_today(tab)
  expect text_of(tab, ".day") == "Wednesday, morning 2"
  expect wednesday[..2] == ["nothing at all", "dropped food"] and wednesday[4] == "a barrier"
}

test "any other number is refused with a sentence, and the week stays as it was" {
  tab = open_after(good_week[..2])
  before = saved_text(tab)
  for typed in ["0", "366", "2.5", "two", ""] {
    tab.reload()
    ask_for_week(tab, typed)
    expect text_of(tab, ".new-week p") == "Monday's number has to be a whole number from 1 to 365."
    expect saved_text(tab) == before and tab.count(css("dialog")) == 0
  }
}

test "a new week asks first if an earlier day would be lost, and carries nothing over" {
  tab = open_after(good_week[..1])
  click_all(tab, "Tomorrow, How to play")
  ask_for_week(tab, "2")
  expect tab.is_visible("Start a new week at morning 2?")
  tab.click("Cancel")
  expect text_of(tab, masthead_and_record) == tuesday_dawn
  click_all(tab, "New week, Start")
  expect text_of(tab, ".day, .margin, .tally span")
    == "Monday, morning 2 | with 8 min to spare | Proved right: 0 | Cried wolf: 0"
  tab.click("Veer")
  expect tab.attribute(css(".reasons li:first-child .bar"), "aria-label")
    == "memory 3, senses 3, what you did 3, your record 0"
  expect saved_text(tab) == `{"morning":2,"steps":[{"move":"veer"}],"rules":4}`
}

test "the game's keys make no move from the box, or from a question" {
  tab = start()
  click_all(tab, "Veer, How to play")
  before = saved_text(tab)
  tab.press_in("Monday's number", "g")
  ask_for_week(tab, "9")
  tab.press("g")
  expect tab.is_visible("Start") and saved_text(tab) == before
}

fn learned(tab: BrowserTab) -> List<Text> {
  tab.click("What she has learned")
  lines = tab.texts(css(".lessons dd, .meetings li"))
  tab.click("Close")
  lines
}

const learned_on_monday: List<Text> = [
  "When he stops, it has meant something passing (once).",
  "When he veers, it has meant something to go round (twice).",
  "I've learned nothing yet of what it means when he refuses.",
  "I met luggage at the forecourt.",
  "I met a wet floor in the ticket hall.",
  "I met a service cart on the platform.",
]

test "she tells what she brought to today, and it's the same all day" {
  tab = open_after(good_week[..1])
  expect learned(tab).all(line => line.contains("nothing yet") or line.contains("Ask me tomorrow"))
  tab.click("Tomorrow")
  expect learned(tab) == learned_on_monday
  tab.reload()
  play(tab, good_week[1])
  expect learned(tab) == learned_on_monday
  tab.click("Tomorrow")
  wednesday = learned(tab)
  expect wednesday[0] == "When he stops, it has meant something passing (twice)."
  expect wednesday[3..] == ["I met a service cart on the concourse."]
}

test "she keeps nothing from a try that was abandoned" {
  tab = open_after(good_week[..2])
  click_all(tab, "This morning again, Restart")
  expect learned(tab) == learned_on_monday
  play(tab, obedient_day)
  tab.click("Tomorrow")
  expect learned(tab)[..3] == learned_on_monday[..3]
}

test "she has learned that a veer can mean a sausage" {
  tab = open_after([sausage_monday])
  tab.click("Tomorrow")
  expect learned(tab)[1]
    == "When he veers, it has meant something to go round (twice) and a temptation (once)."
}

test "the middle of the week ends at work, in both voices, with the look back" {
  (count, title, his_word, her_word) = each(
    (2, "Tuesday, at work", "a cave for me", "the Sunday service"),
    (3, "Wednesday, at work", "guard her feet", "three connections"),
    (4, "Thursday, at work", "a blanket", "Tomorrow they decide"),
  )
  tab = open_after(good_week[..count])
  expect text_of(tab, ".bond") == title and tab.count(css(".findings li")) == 7
  expect tab.has_text(css(".panel.dog"), his_word) and tab.has_text(css(".panel.her"), her_word)
  expect tab.has_text(css(".panel.her"), "We catch the 9:15, and I'm at my desk at 9:45")
  expect tab.attribute(css(".dog .picture"), "aria-label") == "Her desk, and his bowl"
  tab.click("The whole story")
  expect tab.count(css(".story h3")) == 7 and not tab.screen().contains("interview")
}

test "the interview ends with the offer of a trial" {
  tab = open_after(good_week[..1])
  expect text_of(tab, ".bond") == "Two of you, one opinion"
  expect text_of(tab, ".offer").contains("four days' trial")
}

fn summary(tab: BrowserTab) -> List<Text> {
  tab.texts(css(".summary tbody td")).chunks(4).map(row => row.join(" | "))
}

test "Friday's ending tells what they have become, lists the week, and gives her the job" {
  tab = open_after(good_week)
  tab.reload()
  honors = "Not a scratch, There by ten, Time for tea, Understood"
  expect summary(tab) == [
    "Monday | 9:15 | {honors} | Proved right 3, cried wolf 0",
    "Tuesday | 9:15 | {honors} | Proved right 2, cried wolf 0",
    "Wednesday | 9:15 | {honors} | Proved right 2, cried wolf 0",
    "Thursday | 9:15 | {honors} | Proved right 3, cried wolf 0",
    "Friday | 9:15 | {honors} | Proved right 2, cried wolf 0",
  ]
  expect text_of(tab, ".day, .bond, .decision")
    == "Friday, morning 5 | Two of you, one opinion | The job is hers."
  expect tab.has_text(css(".panel.her"), "the job is mine")
  expect tab.has_text(css(".panel.her"), "Now I have a partner")
  expect tab.has_text(css(".panel.dog"), "I can't find the join")
}

test "a week of nothing but Go has her trial extended" {
  tab = open_after([obedient_day; 5])
  expect summary(tab)
    == Day.all.map(it => "{it.title} | 9:35, late | None | Proved right 0, cried wolf 0")
  expect text_of(tab, ".bond, .decision") == "The dog said yes | Her trial is extended."
  expect tab.has_text(css(".panel.her"), "My trial is extended.")
  expect tab.has_text(css(".panel.dog"), "as I was told all week")
}

test "Friday's ending goes by the whole week, and not just by Friday" {
  tab = open_after([sausage_monday][..] + [obedient_day; 4][..])
  expect summary(tab)[0] == "Monday | 9:35, late | The sausage | Proved right 2, cried wolf 1"
  expect text_of(tab, ".bond") == "Too few noes"
  expect tab.has_text(css(".panel.dog"), "still two animals")
}

test "so does its judgment of his record" {
  // He's honest all week, but for Monday's sausage.
  played = players.finished_week(1, scene => {
    is_tempted = scene.dawn.day == :monday and scene.setup.truth == :sausage
    if is_tempted { :veer } else { players.honest(scene) }
  })

  tab = open_save(Progress { ..Progress(1), steps: players.steps_in(played) })
  expect summary(tab)[4].ends_with("cried wolf 0")
  expect text_of(tab, ".bond") == "A reliable witness, mostly"
}

fn needed_his_no(tab: BrowserTab) -> Bool {
  tab.has_text(css(".panel.her"), "I needed his no much more often")
}

const one_no = "Go / Go / Go / Veer, Go / Go / Go / Go /"

test "a dog who seldom says no has too few noes, by Monday's scenes and then by the week's" {
  (first_day, interview) =
    each((one_no, "Too few noes"), (good_week[0][..], "Two of you, one opinion"))
  tab = open_after([first_day])
  expect text_of(tab, ".bond") == interview and needed_his_no(tab) == (first_day == one_no)
  for _ in 0..4 {
    tab.click("Tomorrow")
    play(tab, obedient_day)
  }

  expect text_of(tab, ".bond") == "Too few noes" and needed_his_no(tab)
}

test "with as many noes as mishaps, or with none, the interview goes by his record" {
  (first_day, interview) = each(
    (
      "Veer, Go, Go / Go / Veer, Veer / Go / Go / Go / Refuse, Go, Go /",
      "A reliable witness, mostly",
    ),
    (
      "Veer, Go, Go / Go / Veer, Veer / Stop, Go / Go / Go / Refuse, Go, Go /",
      "The dog who cried wolf",
    ),
    (obedient_day, "The dog said yes"),
  )
  tab = open_after([first_day])
  expect text_of(tab, ".bond") == interview and not needed_his_no(tab)
}

test "the help explains the week" {
  tab = start()
  tab.click("How to play")
  for words in ["all five days", "30 seconds later", "halved", "2 more points", "up to 3"] {
    expect tab.has_text(css(".help"), words)
  }

  expect tab.is_focused("Back to the station")
}

fn holds_back(tab: BrowserTab) -> Bool {
  tab.has_text(css(".her .passage"), "But I don't argue with him at the edge of a platform.")
}

fn expect_asking(tab: BrowserTab, guess: Str) {
  expect text_of(tab, ".imagined .label, .reasons h4") == "{guess}? | She isn't sure"
  expect tab.has_text(css(".her .passage"), "It could be {guess}.")
  expect text_of(tab, ".command strong").lower_ascii() == "show me."
}

fn time_lost_at_the_train(tab: BrowserTab) -> Text { tab.texts(css(".lost"))[6] }

test "a Stop at the drop has her ask to be shown, and she finds it unhurt" {
  tab = open_after([obeying_until(:train)])
  tab.click("Stop")
  expect bars(tab) == "nothing at all | 9 | a sheer drop | 7 | luggage | 4"
  expect_asking(tab, "a sheer drop")
  expect holds_back(tab) and text_of(tab, ".command q") == "What is it, then? Show me."
  tab.click("Go")
  expect text_of(tab, ".imagined .label, .command strong") == "a sheer drop! | Turn back."
  tab.click("Go")
  expect tab.has_text(css(".her .passage"), "We walk up the platform") and not holds_back(tab)
  expect text_of(tab, ".tally span") == "Proved right: 1 | Cried wolf: 0"
  tab.click("Board the train")
  expect time_lost_at_the_train(tab) == "1 min 45 s"
}

test "after a Veer at the drop, her best guess at a danger is luggage" {
  tab = open_after([obeying_until(:train)])
  tab.click("Veer")
  expect bars(tab) == "nothing at all | 8 | luggage | 6 | a sheer drop | 2"
  expect_asking(tab, "luggage")
  expect holds_back(tab)
}

test "a second Refuse at the drop would have made her ask anyway" {
  tab = open_after([obeying_until(:train)])
  tab.click("Refuse")
  expect bars(tab).starts_with("nothing at all | 8 | a sheer drop | 6 |") and holds_back(tab)
  expect_asking(tab, "a sheer drop")
  tab.click("Refuse")
  expect bars(tab).starts_with("a sheer drop | 11 |") and not holds_back(tab)
  expect bars(tab).contains("nothing at all | 8")
  expect_asking(tab, "a sheer drop")
}

test "she doesn't argue at the drop with a dog who has cried wolf twice" {
  tab = open_after(["Go / Go / Veer, Veer / Stop, Go / Go / Go / Refuse"])
  expect text_of(tab, ".tally span") == "Proved right: 0 | Cried wolf: 2"
  expect bars(tab).starts_with("nothing at all | 14 | a sheer drop | 6 |") and holds_back(tab)
  expect_asking(tab, "a sheer drop")
}

test "a dog who just goes still leads her to the brink" {
  tab = open_after([obedient_day])
  expect time_lost_at_the_train(tab) == "4 min 15 s"
  tab.click("The whole story")
  expect tab.has_text(css(".story"), "I feel the last row of studs")
}

test "she doesn't argue at the drop on a Tuesday either" {
  tab = open_after([obedient_day, "Stop, Go / Go / Go / Stop, Go / Go / Go / Refuse"])
  expect bars(tab).starts_with("nothing at all | 14 | a sheer drop | 11 |") and holds_back(tab)
  expect_asking(tab, "a sheer drop")
}

test "a dog who has earned it is believed at the drop, as ever" {
  tab = open_after([good_week[0].strip_suffix(", Go /") else panic("Monday ends with a Go")])
  expect bars(tab).starts_with("a sheer drop | 12 |") and not holds_back(tab)
  expect text_of(tab, ".reasons h4, .command strong") == "She believes you | Turn back."
  tab.click("Go")
  expect text_of(tab, ".timing strong, .margin") == "Making the 9:15 | with 1 min to spare"
}

test "she still overrules him on the platform" {
  tab = open_after(["Go / Go / Go / Go / Go / Veer"])
  expect bars(tab).starts_with("a pigeon | 9 | luggage | 7 |") and not holds_back(tab)
  expect text_of(tab, ".reasons h4, .command strong") == "She overrules you | Forward."
}

test "where nothing is in the way at the train, her hand finds its door" {
  tab = open_after([obeying_until(:train)], monday: 32)
  play(tab, "Stop, Go")
  expect text_of(tab, ".her .passage")
    == "I reach out, and my hand finds the train's door, just where it should be."
  expect text_of(tab, ".command q") == "The door's right there. Forward."
  play(tab, "Go /")
  expect time_lost_at_the_train(tab) == "1 min" and tab.texts(css(".verdict"))[6] == "Cried wolf"
}

test "or her cane does" {
  tab = open_after([obeying_until(:train)], monday: 32)
  play(tab, "Refuse, Refuse, Refuse, Refuse")
  expect tab.has_text(css(".her .passage"), "The cane finds the train's door")
  expect not tab.has_text(css(".her .passage"), "empty air")
}

test "the help tells of the drop" {
  tab = start()
  tab.click("How to play")
  expect tab.has_text(css(".help"), "a drop, she asks to be shown rather than overrule you.")
}

test "after waiting for a cart in vain, she asks to be shown" {
  tab = open_after([cart_monday, "Go / Go / Go / Go / Go / Refuse"], monday: 154)
  expect bars(tab).starts_with("a service cart | 11 |")
  expect text_of(tab, ".command strong") == "Wait."
  tab.click("Go")
  expect text_of(tab, ".her .passage").starts_with("Nothing comes.")
  expect bars(tab).starts_with("dropped food | 7 | luggage | 6 |")
  expect_asking(tab, "luggage")
  expect not tab.has_text(css(".her .passage"), "edge")
  play(tab, "Go, Go")
  expect tab.has_text(css(".dog .passage"), "I take her round the outside")
  play(tab, "/ Go /")
  expect tab.texts(css(".lost"))[5] == "1 min 30 s"
  expect tab.texts(css(".verdict"))[5] == "Proved right"
}

test "once she has followed him round, she isn't sure, and has a danger in mind" {
  tab = open_after([""], monday: 13)
  play(tab, "Refuse, Refuse, Veer")
  expect bars(tab).starts_with("a pigeon | 13 | luggage | 12 |")
  expect text_of(tab, ".imagined .label, .reasons h4") == "luggage? | She isn't sure"
  expect text_of(tab, ".her .passage").ends_with("I'm calling it luggage.")
  tab.click("Walk on")
  play(tab, "Go / Go / Go / Go / Go / Go /")
  expect text_of(tab, ".findings li:first-child :is(.verdict, .belief, .lost)")
    == "Taken on trust | luggage | 1 min 15 s"
}

// Monday teaches her three times over that a Veer means a temptation. On Tuesday's stairs, the dog
// who has just cried wolf is asked to show her, and the other is believed.
test "a Veer that she'd follow from a worse dog isn't overruled from a better one" {
  monday = "Go / Veer, Veer / Veer, Veer / Veer, Veer, Veer, Veer / Go / Go / Go /"
  tab = open_after([monday, "Go / Go / Go / Refuse, Go / Refuse"], monday: 109)
  expect text_of(tab, ".tally span, .command strong")
    == "Proved right: 0 | Cried wolf: 2 | Show me."
  tab.click("Veer")
  expect text_of(tab, ".imagined .label") == "a barrier!"

  click_all(tab, "How to play, Restart morning 110, Restart")
  play(tab, obeying_until(:stairs, "Refuse"))
  expect text_of(tab, ".tally span, .command strong")
    == "Proved right: 0 | Cried wolf: 1 | Turn back."
  tab.click("Veer")
  expect bars(tab).starts_with("force of habit |")
  expect_asking(tab, "a barrier")
}

test "all the way through a later day, the page shows what the rules have worked out" {
  (count, moves) = each((1, "Veer, Go"), (4, "Stop, Refuse, Go"))
  days = good_week[..count]
  tab = open_after(days)
  var model = scripted(days), turn = 0
  tab.click("Tomorrow")
  model.sleep()
  cycle = moves_in(moves)
  while not model.today.has_boarded {
    expect_her_side(tab, model.today.scene)
    expect_his_side(tab, model.today.scene)
    if model.today.scene.is_over() {
      tab.press("w")
      model.walk_on()
    } else {
      move = cycle[turn % cycle.size]
      tab.press(move.name.first_bytes(1))
      model.play(move)
      turn += 1
    }
  }

  expect dog.borrowings(text_of(tab, ".panel.dog")) == []
}
