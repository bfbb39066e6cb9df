// From one day to another: what she keeps overnight, restarting a day, and starting a new week.
import test_tabs { BrowserTab, css, open_tab }
import ../app { ask_for_week, bars, click_all, open_after, play, saved_text, start, text_of }
import ../rules/scripts { good_week, mixed_morning, obedient_day, obeying_until, sausage_monday }

with test_tabs

const masthead_and_record = ".day, .route h2, .margin, .tally span"

const tuesday_dawn = "Tuesday, morning 2 | The forecourt | with 7 min 30 s to spare | "
  + "Proved right: 1 | Cried wolf: 0"

test "Tomorrow opens Tuesday with what she has kept, and a reload changes nothing" {
  tab = start()
  expect text_of(tab, ".day") == "Monday, morning 1"
  play(tab, good_week[0])
  expect text_of(tab, ".day") == "Monday, morning 1"
  tab.click("Tomorrow")
  expect text_of(tab, masthead_and_record) == tuesday_dawn
  expect text_of(tab, ".dog .passage").starts_with("The harness again!")
  expect text_of(tab, ".her .passage").starts_with("The first day of my trial")
  expect text_of(tab, ".standing .note") == "She's inclined to listen."
  tab.click("Veer")
  for _ in 0..2 {
    expect bars(tab) == "luggage | 12 | something overhead | 10 | a pigeon | 9"
    expect tab.attribute(css(".reasons li:first-child .bar"), "aria-label")
      == "memory 4, senses 0, what you did 6, your record 2"
    expect text_of(tab, ".day, .command strong") == "Tuesday, morning 2 | Show me."
    tab.reload()
  }
}

test "Monday's barrier is on Tuesday's stairs, where she takes it for a wet floor" {
  tab = open_after(good_week[..1])
  tab.click("Tomorrow")
  play(tab, "Go / Go / Stop, Go / Go / Refuse")
  expect tab.count(css(".seen .thing.barrier")) == 1
  expect tab.texts(css(".reasons :is(.name, b)"))[..4] == ["a wet floor", "12", "a barrier", "11"]
  expect text_of(tab, ".command strong") == "Find a way round."
}

fn learned(tab: BrowserTab) -> List<Text> {
  tab.click("What she has learned")
  lines = tab.texts(css(".lessons dd, .meetings li"))
  tab.click("Close")
  lines
}

const learned_on_monday: List<Text> = [
  "When he stops, it has meant something passing (once).",
  "When he veers, it has meant something to go round (twice).",
  "I've learned nothing yet of what it means when he refuses.",
  "I met luggage at the forecourt.",
  "I met a wet floor in the ticket hall.",
  "I met a service cart on the platform.",
]

test "she tells what she brought to today, and it's the same all day" {
  tab = open_after(good_week[..1])
  expect learned(tab).all(line => line.contains("nothing yet") or line.contains("Ask me tomorrow"))
  tab.click("Tomorrow")
  expect learned(tab) == learned_on_monday
  tab.reload()
  play(tab, good_week[1])
  expect learned(tab) == learned_on_monday
  tab.click("Tomorrow")
  wednesday = learned(tab)
  expect wednesday[0] == "When he stops, it has meant something passing (twice)."
  expect wednesday[3..] == ["I met a service cart on the concourse."]
}

test "she has learned that a veer can mean a sausage" {
  tab = open_after([sausage_monday])
  tab.click("Tomorrow")
  expect learned(tab)[1]
    == "When he veers, it has meant something to go round (twice) and a temptation (once)."
}

test "she has learned that a Stop can mean nothing, and remembers checking at the train" {
  tab = open_after([""], monday: 32)
  play(tab, obeying_until(:train, "Stop, Go, Go /"))
  tab.click("Tomorrow")
  lines = learned(tab)
  expect lines[0] == "When he stops, it has meant nothing at all (once)."
  expect lines[3..8].all(line => line.starts_with("I met "))
  expect lines[8..] == ["I checked at the train, and found nothing at all."]
}

test "Monday starts again with a clean record and clock" {
  tab = start()
  first_sight = text_of(tab, ".dog .passage")
  play(tab, mixed_morning)
  click_all(tab, "This morning again, Restart")
  expect text_of(tab, ".clock, .tally span") == "9:00 | Proved right: 0 | Cried wolf: 0"
  expect text_of(tab, ".dog .passage") == first_sight
}

test "restarting keeps to the same morning, when that isn't the first" {
  tab = open_after([obeying_until(:train, "Go")], monday: 7)
  click_all(tab, each("Board the train, This morning again", "How to play, Restart morning 7"))
  tab.click("Restart")
  expect saved_text(tab) == `{"morning":7,"steps":[],"rules":4}`
}

test "restarting a day asks first, and then returns to its dawn" {
  tab = open_after(good_week[..2])
  before = saved_text(tab)
  tab.click("This morning again")
  expect tab.is_visible("Restart Tuesday?")
  tab.click("Cancel")
  expect saved_text(tab) == before and tab.is_visible("Tomorrow")
  click_all(tab, "This morning again, Restart")
  expect text_of(tab, masthead_and_record) == tuesday_dawn
}

test "restarting doesn't ask when today has no move to lose" {
  tab = open_after(good_week[..1])
  click_all(tab, "Tomorrow, How to play, Restart morning 2")
  expect text_of(tab, masthead_and_record) == tuesday_dawn and tab.count(css("dialog")) == 0
  click_all(tab, "Go, Walk on, How to play, Restart morning 2")
  expect tab.is_visible("Restart Tuesday?")
}

test "a yes to restarting one day doesn't restart the next, if another tab has gone on to it" {
  tab = open_after(good_week[..1])
  other = open_tab("/")
  click_all(tab, "How to play, Restart morning 1")
  click_all(other, "Tomorrow, Veer")
  tab.click("Restart")
  expect text_of(other, ".day, .command strong") == "Tuesday, morning 2 | Show me."
}

test "she keeps nothing from a try that was abandoned" {
  tab = open_after(good_week[..2])
  click_all(tab, "This morning again, Restart")
  expect learned(tab) == learned_on_monday
  play(tab, obedient_day)
  tab.click("Tomorrow")
  expect learned(tab)[..3] == learned_on_monday[..3]
}

// Obeys her all day, and returns what was in each place.
fn things_today(tab: BrowserTab) -> List<Text> {
  play(tab, obedient_day)
  tab.texts(css(".truth"))
}

test "a week can start at 365, and its works stay for a day" {
  tab = start()
  tab.click("How to play")
  ask_for_week(tab, "365")
  expect text_of(tab, ".day") == "Monday, morning 365" and tab.count(css("dialog")) == 0
  expect things_today(tab)[..2] == ["a barrier", "something overhead"]
  tab.click("Tomorrow")
  expect text_of(tab, ".day") == "Tuesday, morning 1"
  expect things_today(tab)[..2] == ["a barrier", "something overhead"]
  tab.click("Tomorrow")
  wednesday = things_today(tab)
  expect text_of(tab, ".day") == "Wednesday, morning 2"
  expect wednesday[..2] == ["nothing at all", "dropped food"] and wednesday[4] == "a barrier"
}

test "a Monday's number that isn't 1 to 365 is refused with a sentence, and the week is kept" {
  tab = open_after(good_week[..2])
  before = saved_text(tab)
  for typed in ["0", "366", "2.5", "two", ""] {
    tab.reload()
    ask_for_week(tab, typed)
    expect text_of(tab, ".new-week p") == "Monday's number has to be a whole number from 1 to 365."
    expect saved_text(tab) == before and tab.count(css("dialog")) == 0
  }
}

test "a new week asks first if an earlier day would be lost, and carries nothing over" {
  tab = open_after(good_week[..1])
  click_all(tab, "Tomorrow, How to play")
  ask_for_week(tab, "2")
  expect tab.is_visible("Start a new week at morning 2?")
  tab.click("Cancel")
  expect text_of(tab, masthead_and_record) == tuesday_dawn
  click_all(tab, "New week, Start")
  expect text_of(tab, ".day, .margin, .tally span")
    == "Monday, morning 2 | with 8 min to spare | Proved right: 0 | Cried wolf: 0"
  tab.click("Veer")
  expect tab.attribute(css(".reasons li:first-child .bar"), "aria-label")
    == "memory 3, senses 3, what you did 3, your record 0"
  expect saved_text(tab) == `{"morning":2,"steps":[{"move":"veer"}],"rules":4}`
}
