// Saving: the text of a save, reloads and other tabs, and older saves and where they're cut.
import json
import test_tabs { css, open_tab }
import ../app {
  click_all, open_after, open_save, open_saved_text, play, put_save, saved_text, start, text_of,
}
import ../rules/players
import ../rules/progress { Progress }
import ../rules/scripts { cart_monday, moves_in, obedient_day, obeying_until, save_of }

with test_tabs

test "a reload in the middle of a scene loses nothing" {
  tab = start()
  play(tab, "Veer, Go, Go / Veer")
  before = text_of(tab, ".clock, .passage, .tally span, .command")
  tab.reload()
  expect text_of(tab, ".clock, .passage, .tally span, .command") == before
  expect text_of(tab, ".route h2") == "The ticket hall"
}

// These are three scenes and two moves into morning 2, as each version of the page has saved them.
const saved_fields = `"morning":2,"steps":[{"move":"go"},"walk_on",{"move":"go"},"walk_on",`
  + `{"move":"stop"},{"move":"go"},"walk_on",{"move":"veer"},{"move":"refuse"}]`

const old_save = `{` + saved_fields + `}`
const second_save = `{` + saved_fields + `,"rules":2}`
const third_save = `{` + saved_fields + `,"rules":3}`
const new_save = `{` + saved_fields + `,"rules":4}`

test "a Monday is saved as its number and its steps" {
  tab = open_after([""], monday: 2)
  play(tab, "Go / Go / Stop, Go / Veer, Refuse")
  expect saved_text(tab) == new_save
}

test "a week is saved as Monday's number and its steps" {
  tab = open_after([obedient_day])
  click_all(tab, "Tomorrow, Stop")
  steps = `{"move":"go"},"walk_on",`.repeat(7) + `"tomorrow",{"move":"stop"}`
  expect saved_text(tab) == `{"morning":1,"steps":[` + steps + `],"rules":4}`
}

test "a journey that was saved on a dealt morning comes back as itself" {
  tab = open_saved_text(each(old_save, second_save, third_save, new_save))
  expect text_of(tab, ".route h2, .clock, .margin, .tally span, .command strong")
    == "The fork | 9:05 | with 6 min to spare | Proved right: 1 | Cried wolf: 0 | show me."
  play(tab, "Go, Go / Go / Go / Go /")
  expect text_of(tab, ".truth")
    == "nothing at all | dropped food | a service cart | force of habit | "
      + "a wet floor | something overhead | a sheer drop"
}

test "steps that were saved out of turn change nothing" {
  steps = `"walk_on",{"move":"go"},{"move":"refuse"},"walk_on","walk_on"`
  tab = open_saved_text(`{"morning":1,"steps":[` + steps + "]}")
  expect text_of(tab, ".route h2, .margin, .tally span")
    == "The ticket hall | with 4 min 30 s to spare | Proved right: 0 | Cried wolf: 0"
}

test "two tabs take turns at the same journey" {
  tab = start()
  other = open_tab("/")
  tab.click("Veer")
  other.click("Go")
  tab.click("Go")
  other.click("Walk on")
  expect text_of(tab, ".route h2, .tally span")
    == "The ticket hall | Proved right: 1 | Cried wolf: 0"
}

test "the game goes on when nothing can be saved" {
  tab = start()
  tab.set_storage_full(true)
  play(tab, "Veer, Go, Go /")
  expect text_of(tab, ".route h2") == "The ticket hall"
}

test "saved text that makes no sense leads to the title screen, which says so" {
  tab = open_saved_text(each("dog", `{"morning":0,"steps":[]}`, new_save.first_bytes(60)))
  expect text_of(tab, ".notice") == "Your saved week can't be read, so you'll have to start again."
  tab.click("Put on the harness")
  expect text_of(tab, ".route h2") == "The forecourt" and not tab.is_visible(css(".notice"))
}

test "a save from before there were weeks comes back as a Monday" {
  steps = `{"move":"go"},"walk_on",`.repeat(3) + `{"move":"stop"}`
  tab = open_saved_text(`{"morning":40,"steps":[` + steps + each(`]}`, `],"rules":2}`))
  expect text_of(tab, ".day, .route h2, .clock, .margin, .command strong")
    == "Monday, morning 40 | The fork | 9:10 | with 30 s to spare | Forward."
  play(tab, "Go / Go / Go / Go /")
  tab.click("Tomorrow")
  expect text_of(tab, ".day") == "Tuesday, morning 41"
}

test "an old save that's kept whole says nothing" {
  tab = open_save(save_of(["Veer, Go, Go"], rules: each(1..=3)))
  expect text_of(tab, ".route h2, .tally span") == "The forecourt | Proved right: 1 | Cried wolf: 0"
  expect tab.is_visible("Walk on") and not tab.is_visible(css(".notice"))
}

test "an old save goes on from the first no to her remedy, and a later one is kept whole" {
  // At the concourse he refuses to go round the sausage.
  steps = `{"morning":1,"steps":[{"move":"veer"},{"move":"go"},{"move":"go"},"walk_on",`
    + `{"move":"stop"},{"move":"go"},{"move":"go"},"walk_on",`
    + `{"move":"veer"},{"move":"refuse"},{"move":"veer"},"walk_on"]`
  (end_of_save, place) =
    each((`}`, "The concourse"), (`,"rules":2}`, "The fork"), (`,"rules":3}`, "The fork"))
  tab = open_saved_text(steps + end_of_save)
  expect text_of(tab, ".route h2") == place

  // Once it has been played on, it's a new save.
  if place == "The concourse" { play(tab, "Veer /") }
  tab.reload()
  edition = if place == "The concourse" { `,"rules":4}` } else { end_of_save }
  expect saved_text(tab) == steps + edition
  expect text_of(tab, ".route h2, .tally span") == "The fork | Proved right: 2 | Cried wolf: 1"
}

// The text of a second-edition save, in which Monday ended with these steps at the train.
fn second_edition_text(at_the_train: Str) -> Text {
  steps = `{"move":"go"},"walk_on",`.repeat(6) + at_the_train + `,"walk_on","tomorrow"`
  `{"morning":1,"steps":[` + steps + `],"rules":2}`
}

test "a save in which she ordered him over the edge goes on from his no" {
  tab = open_saved_text(second_edition_text(`{"move":"stop"},{"move":"go"}`))
  expect text_of(tab, ".day, .route h2, .command strong")
    == "Monday, morning 1 | The train | Show me."
  click_all(tab, "Go, Go, Board the train, Tomorrow")
  tab.reload()
  expect text_of(tab, ".day") == "Tuesday, morning 2"
}

test "a save in which he talked her round at the edge is kept whole" {
  tab = open_saved_text(
    second_edition_text(`{"move":"refuse"},{"move":"refuse"},{"move":"go"},{"move":"go"}`)
  )
  expect text_of(tab, ".day, .route h2") == "Tuesday, morning 2 | The forecourt"
}

fn notice_of(reached: Str) -> Text {
  "The rules have changed, so this week goes on from here. It had reached {reached}."
}

test "a save in which she overruled him after a wait in vain goes on from the wait" {
  tuesday = obeying_until(:platform, "Refuse, Go, Go / Go")
  tab = open_save(save_of([cart_monday, tuesday], monday: 154, rules: 3))
  expect text_of(tab, ".day, .route h2") == "Tuesday, morning 155 | The platform"
  expect text_of(tab, ".her .passage").starts_with("Nothing comes.")
  expect text_of(tab, ".notice") == notice_of("Tuesday's train")
}

test "a save that's cut short says so, and how far it had got, until the next move" {
  tab = open_save(scripts.second_edition_week())
  for _ in 0..2 {
    expect text_of(tab, ".day, .route h2") == "Monday, morning 1 | The train"
    expect text_of(tab, ".dog .passage").starts_with("I stop. Every hair")
    expect text_of(tab, ".notice") == notice_of("Friday's ending")
    click_all(tab, "How to play, Back to the station")
    tab.press("w")
    tab.reload()
  }

  tab.click("Go")
  expect not tab.is_visible(css(".notice"))
  tab.reload()
  expect not tab.is_visible(css(".notice")) and text_of(tab, ".command strong") == "Turn back."
}

test "the notice of a cut outlasts a restart that's canceled, and goes with one that's accepted" {
  tab = open_saved_text(second_edition_text(`{"move":"stop"},{"move":"go"}`))
  expect text_of(tab, ".day, .route h2") == "Monday, morning 1 | The train"
  expect text_of(tab, ".notice") == notice_of("Tuesday's forecourt")
  click_all(tab, "How to play, Restart morning 1, Cancel")
  expect text_of(tab, ".notice") == notice_of("Tuesday's forecourt")
  click_all(tab, "Restart morning 1, Restart")
  tab.reload()
  expect text_of(tab, ".day, .route h2, .margin")
    == "Monday, morning 1 | The forecourt | with 8 min to spare"
  expect not tab.is_visible(css(".notice"))
}

// A week is played by today's rules, and then passed off as an older one, which may get it cut.
// progress.tests draws many more of these.
test "no saved step is lost without the page saying where the week had reached" {
  (monday, moves, rules, count) = each(
    (1, "Stop, Go", 1, 500),
    (1, "Stop, Go", 2, 29),
    (1, "Stop, Go", 3, 500),
    (40, "Refuse, Refuse, Go", 1, 44),
    (200, "Veer, Go, Stop", 1, 61),
    (365, "Go", 1, 30),
  )
  whole = players.steps_in(players.finished_week_by(monday, moves_in(moves)))
  steps = whole[..min(count, whole.size)]
  tab = open_save(Progress { ..Progress(monday), steps })
  place = tab.texts(css(".route h2")).first()?.replace("The ", "") else "ending"
  reached = "{text_of(tab, ".day strong")}'s {place}"
  expect not tab.is_visible(css(".notice"))

  put_save(tab, Progress { morning: monday, steps, rules })
  tab.reload()
  told = text_of(tab, ".notice")
  tab.press("g")
  is_whole = json.decode<Progress>(saved_text(tab) else "").steps.starts_with(steps)
  expect told == if is_whole { "" } else { notice_of(reached) }
  expect not tab.is_visible(css(".notice"))
}
