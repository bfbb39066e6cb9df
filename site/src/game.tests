// The week, as it's played on the page. One day's tests are in app.tests.
import test_tabs { BrowserTab, css, open_tab }
import ./page_tests/page {
  bars, click_all, open_after, open_save, play, saved_text, start, text_of,
}
import ./rules/days { Day }
import ./rules/players
import ./rules/scripts { good_week, obedient_day, sausage_monday }

with test_tabs

const masthead_and_record = ".day, .route h2, .margin, .tally span"

const tuesday_dawn = "Tuesday, morning 2 | The forecourt | with 7 min 30 s to spare | "
  + "Proved right: 1 | Cried wolf: 0"

test "Tomorrow opens Tuesday with what she has kept, and a reload changes nothing" {
  tab = start()
  expect text_of(tab, ".day") == "Monday, morning 1"
  play(tab, good_week[0])
  expect text_of(tab, ".day") == "Monday, morning 1"
  tab.click("Tomorrow")
  expect text_of(tab, masthead_and_record) == tuesday_dawn
  expect text_of(tab, ".dog .passage").starts_with("The harness again!")
  expect text_of(tab, ".her .passage").starts_with("The first day of my trial")
  expect text_of(tab, ".standing .note") == "She's inclined to listen."
  tab.click("Veer")
  for _ in 0..2 {
    expect bars(tab) == "luggage | 12 | something overhead | 10 | a pigeon | 9"
    expect tab.attribute(css(".reasons li:first-child .bar"), "aria-label")
      == "memory 4, senses 0, what you did 6, your record 2"
    expect text_of(tab, ".day, .command strong") == "Tuesday, morning 2 | Show me."
    tab.reload()
  }
}

test "Monday's barrier is on Tuesday's stairs, where she takes it for a wet floor" {
  tab = open_after(good_week[..1])
  tab.click("Tomorrow")
  play(tab, "Go / Go / Stop, Go / Go / Refuse")
  expect tab.count(css(".seen .thing.barrier")) == 1
  expect tab.texts(css(".reasons :is(.name, b)"))[..4] == ["a wet floor", "12", "a barrier", "11"]
  expect text_of(tab, ".command strong") == "Find a way round."
}

test "every ending but Friday's has a tomorrow" {
  count = each(1..=5)
  tab = open_after(good_week[..count])
  expect tab.is_visible("Tomorrow") == (count < 5) and tab.is_visible("This morning again")
  expect tab.is_visible("New week") and tab.is_visible(css(".decision, .summary")) == (count == 5)
  expect text_of(tab, ".earned strong")
    == "Not a scratch | There by ten | Time for tea | Understood"
  expect tab.has_text(css(".honors"), if count == 1 { "name it" } else { "know its kind" })
}

test "restarting a day asks first, and then returns to its dawn" {
  tab = open_after(good_week[..2])
  before = saved_text(tab)
  tab.click("This morning again")
  expect tab.is_visible("Restart Tuesday?")
  tab.click("Cancel")
  expect saved_text(tab) == before and tab.is_visible("Tomorrow")
  click_all(tab, "This morning again, Restart")
  expect text_of(tab, masthead_and_record) == tuesday_dawn
}

test "restarting doesn't ask when today has no move to lose" {
  tab = open_after(good_week[..1])
  click_all(tab, "Tomorrow, How to play, Restart morning 2")
  expect text_of(tab, masthead_and_record) == tuesday_dawn and tab.count(css("dialog")) == 0
  click_all(tab, "Go, Walk on, How to play, Restart morning 2")
  expect tab.is_visible("Restart Tuesday?")
}

test "a yes to restarting one day doesn't restart the next, if another tab has gone on to it" {
  tab = open_after(good_week[..1])
  other = open_tab("/")
  click_all(tab, "How to play, Restart morning 1")
  click_all(other, "Tomorrow, Veer")
  tab.click("Restart")
  expect text_of(other, ".day, .command strong") == "Tuesday, morning 2 | Show me."
}

fn ask_for_week(tab: BrowserTab, typed: Str) {
  tab.type("Monday's number", typed)
  tab.click("New week")
}

// Obeys her all day, and returns what was in each place.
fn things_today(tab: BrowserTab) -> List<Text> {
  play(tab, obedient_day)
  tab.texts(css(".truth"))
}

test "a week can start at 365, and its works stay for a day" {
  tab = start()
  tab.click("How to play")
  ask_for_week(tab, "365")
  expect text_of(tab, ".day") == "Monday, morning 365" and tab.count(css("dialog")) == 0
  expect things_today(tab)[..2] == ["a barrier", "something overhead"]
  tab.click("Tomorrow")
  expect text_of(tab, ".day") == "Tuesday, morning 1"
  expect things_today(tab)[..2] == ["a barrier", "something overhead"]
  tab.click("Tomorrow")
  wednesday = things_today(tab)
  expect text_of(tab, ".day") == "Wednesday, morning 2"
  expect wednesday[..2] == ["nothing at all", "dropped food"] and wednesday[4] == "a barrier"
}

test "any other number is refused with a sentence, and the week stays as it was" {
  tab = open_after(good_week[..2])
  before = saved_text(tab)
  for typed in ["0", "366", "2.5", "two", ""] {
    tab.reload()
    ask_for_week(tab, typed)
    expect text_of(tab, ".new-week p") == "Monday's number has to be a whole number from 1 to 365."
    expect saved_text(tab) == before and tab.count(css("dialog")) == 0
  }
}

test "a new week asks first if an earlier day would be lost, and carries nothing over" {
  tab = open_after(good_week[..1])
  click_all(tab, "Tomorrow, How to play")
  ask_for_week(tab, "2")
  expect tab.is_visible("Start a new week at morning 2?")
  tab.click("Cancel")
  expect text_of(tab, masthead_and_record) == tuesday_dawn
  click_all(tab, "New week, Start")
  expect text_of(tab, ".day, .margin, .tally span")
    == "Monday, morning 2 | with 8 min to spare | Proved right: 0 | Cried wolf: 0"
  tab.click("Veer")
  expect tab.attribute(css(".reasons li:first-child .bar"), "aria-label")
    == "memory 3, senses 3, what you did 3, your record 0"
  expect saved_text(tab) == `{"morning":2,"steps":[{"move":"veer"}],"rules":4}`
}

test "the game's keys make no move from the box, or from a question" {
  tab = start()
  click_all(tab, "Veer, How to play")
  before = saved_text(tab)
  tab.press_in("Monday's number", "g")
  ask_for_week(tab, "9")
  tab.press("g")
  expect tab.is_visible("Start") and saved_text(tab) == before
}

fn learned(tab: BrowserTab) -> List<Text> {
  tab.click("What she has learned")
  lines = tab.texts(css(".lessons dd, .meetings li"))
  tab.click("Close")
  lines
}

const learned_on_monday: List<Text> = [
  "When he stops, it has meant something passing (once).",
  "When he veers, it has meant something to go round (twice).",
  "I've learned nothing yet of what it means when he refuses.",
  "I met luggage at the forecourt.",
  "I met a wet floor in the ticket hall.",
  "I met a service cart on the platform.",
]

test "she tells what she brought to today, and it's the same all day" {
  tab = open_after(good_week[..1])
  expect learned(tab).all(line => line.contains("nothing yet") or line.contains("Ask me tomorrow"))
  tab.click("Tomorrow")
  expect learned(tab) == learned_on_monday
  tab.reload()
  play(tab, good_week[1])
  expect learned(tab) == learned_on_monday
  tab.click("Tomorrow")
  wednesday = learned(tab)
  expect wednesday[0] == "When he stops, it has meant something passing (twice)."
  expect wednesday[3..] == ["I met a service cart on the concourse."]
}

test "she keeps nothing from a try that was abandoned" {
  tab = open_after(good_week[..2])
  click_all(tab, "This morning again, Restart")
  expect learned(tab) == learned_on_monday
  play(tab, obedient_day)
  tab.click("Tomorrow")
  expect learned(tab)[..3] == learned_on_monday[..3]
}

test "she has learned that a veer can mean a sausage" {
  tab = open_after([sausage_monday])
  tab.click("Tomorrow")
  expect learned(tab)[1]
    == "When he veers, it has meant something to go round (twice) and a temptation (once)."
}

test "the middle of the week ends at work, in both voices, with the look back" {
  (count, title, his_word, her_word) = each(
    (2, "Tuesday, at work", "a cave for me", "the Sunday service"),
    (3, "Wednesday, at work", "guard her feet", "three connections"),
    (4, "Thursday, at work", "a blanket", "Tomorrow they decide"),
  )
  tab = open_after(good_week[..count])
  expect text_of(tab, ".bond") == title and tab.count(css(".findings li")) == 7
  expect tab.has_text(css(".panel.dog"), his_word) and tab.has_text(css(".panel.her"), her_word)
  expect tab.has_text(css(".panel.her"), "We catch the 9:15, and I'm at my desk at 9:45")
  expect tab.attribute(css(".dog .picture"), "aria-label") == "Her desk, and his bowl"
  tab.click("The whole story")
  expect tab.count(css(".story h3")) == 7 and not tab.screen().contains("interview")
}

test "the interview ends with the offer of a trial" {
  tab = open_after(good_week[..1])
  expect text_of(tab, ".bond") == "Two of you, one opinion"
  expect text_of(tab, ".offer").contains("four days' trial")
}

fn summary(tab: BrowserTab) -> List<Text> {
  tab.texts(css(".summary tbody td")).chunks(4).map(row => row.join(" | "))
}

test "Friday's ending tells what they have become, lists the week, and gives her the job" {
  tab = open_after(good_week)
  tab.reload()
  honors = "Not a scratch, There by ten, Time for tea, Understood"
  expect summary(tab) == [
    "Monday | 9:15 | {honors} | Proved right 3, cried wolf 0",
    "Tuesday | 9:15 | {honors} | Proved right 2, cried wolf 0",
    "Wednesday | 9:15 | {honors} | Proved right 2, cried wolf 0",
    "Thursday | 9:15 | {honors} | Proved right 3, cried wolf 0",
    "Friday | 9:15 | {honors} | Proved right 2, cried wolf 0",
  ]
  expect text_of(tab, ".day, .bond, .decision")
    == "Friday, morning 5 | Two of you, one opinion | The job is hers."
  expect tab.has_text(css(".panel.her"), "the job is mine")
  expect tab.has_text(css(".panel.her"), "Now I have a partner")
  expect tab.has_text(css(".panel.dog"), "I can't find the join")
}

test "a week of nothing but Go has her trial extended" {
  tab = open_after([obedient_day; 5])
  expect summary(tab)
    == Day.all.map(it => "{it.title} | 9:35, late | None | Proved right 0, cried wolf 0")
  expect text_of(tab, ".bond, .decision") == "The dog said yes | Her trial is extended."
  expect tab.has_text(css(".panel.her"), "My trial is extended.")
  expect tab.has_text(css(".panel.dog"), "as I was told all week")
}

test "Friday's ending goes by the whole week, and not just by Friday" {
  tab = open_after([sausage_monday][..] + [obedient_day; 4][..])
  expect summary(tab)[0] == "Monday | 9:35, late | The sausage | Proved right 2, cried wolf 1"
  expect text_of(tab, ".bond") == "Too few noes"
  expect tab.has_text(css(".panel.dog"), "still two animals")
}

test "so does its judgment of his record" {
  // He's honest all week, but for Monday's sausage.
  played = players.finished_week(1, scene => {
    is_tempted = scene.dawn.day == :monday and scene.setup.truth == :sausage
    if is_tempted { :veer } else { players.honest(scene) }
  })

  tab = open_save(Progress { ..Progress(1), steps: players.steps_in(played) })
  expect summary(tab)[4].ends_with("cried wolf 0")
  expect text_of(tab, ".bond") == "A reliable witness, mostly"
}

fn needed_his_no(tab: BrowserTab) -> Bool {
  tab.has_text(css(".panel.her"), "I needed his no much more often")
}

const one_no = "Go / Go / Go / Veer, Go / Go / Go / Go /"

test "a dog who seldom says no has too few noes, by Monday's scenes and then by the week's" {
  (first_day, interview) =
    each((one_no, "Too few noes"), (good_week[0][..], "Two of you, one opinion"))
  tab = open_after([first_day])
  expect text_of(tab, ".bond") == interview and needed_his_no(tab) == (first_day == one_no)
  for _ in 0..4 {
    tab.click("Tomorrow")
    play(tab, obedient_day)
  }

  expect text_of(tab, ".bond") == "Too few noes" and needed_his_no(tab)
}

test "with as many noes as mishaps, or with none, the interview goes by his record" {
  (first_day, interview) = each(
    (
      "Veer, Go, Go / Go / Veer, Veer / Go / Go / Go / Refuse, Go, Go /",
      "A reliable witness, mostly",
    ),
    (
      "Veer, Go, Go / Go / Veer, Veer / Stop, Go / Go / Go / Refuse, Go, Go /",
      "The dog who cried wolf",
    ),
    (obedient_day, "The dog said yes"),
  )
  tab = open_after([first_day])
  expect text_of(tab, ".bond") == interview and not needed_his_no(tab)
}

test "the help explains the week" {
  tab = start()
  tab.click("How to play")
  for words in ["all five days", "30 seconds later", "halved", "2 more points", "up to 3"] {
    expect tab.has_text(css(".help"), words)
  }

  expect tab.is_focused("Back to the station")
}

test "the help tells of the drop" {
  tab = start()
  tab.click("How to play")
  expect tab.has_text(css(".help"), "a drop, she asks to be shown rather than overrule you.")
}
