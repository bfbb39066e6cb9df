import test_tabs { css, open_tab }
import ./page_tests/page { click_all, open_after, play, saved_text, start, text_of }
import ./rules/scripts { mixed_morning, obeying_until }

with test_tabs

test "the ending sets what was there beside what she thinks" {
  tab = start()
  play(tab, mixed_morning)
  expect text_of(tab, ".bond") == "A reliable witness, mostly"
  expect tab.texts(css(".truth")) == [
    "luggage", "a wet floor", "dropped food", "force of habit", "a barrier", "a service cart",
    "a sheer drop",
  ]
  expect text_of(tab, ".mistaken") == "nothing at all"
  expect tab.texts(css(".verdict")) == [
    "Proved right", "Proved right", "Cried wolf", "You obeyed", "You obeyed", "Proved right",
    "Proved right",
  ]
  expect text_of(tab, ".lost")
    == "1 min | 1 min 15 s | 45 s | none | 5 min 30 s | 1 min | 1 min 30 s"
  expect tab.texts(css(".sign"))[4] == "“Dogs must be carried on the escalator”"

  // Those delays and seven minutes' walk come to 9:18.
  expect tab.has_text(css(".panel.her"), "We catch the 9:20, and I'm at reception at 9:58")
  expect text_of(tab, ".earned strong") == "There by ten | The sausage"
}

test "the whole story has both voices, for every arrival and every move" {
  tab = start()
  play(tab, mixed_morning)
  tab.click("The whole story")
  expect tab.count(css(".story .his")) == 7 + 15 and tab.count(css(".story .hers")) == 7 + 15
  expect tab.texts(css(".story p"))[2].starts_with("Dobson I swing wide")
  expect tab.texts(css(".story p"))[3].starts_with("Mira The handle swings")
}

test "Monday starts again with a clean record and clock" {
  tab = start()
  first_sight = text_of(tab, ".dog .passage")
  play(tab, mixed_morning)
  click_all(tab, "This morning again, Restart")
  expect text_of(tab, ".clock, .tally span") == "9:00 | Proved right: 0 | Cried wolf: 0"
  expect text_of(tab, ".dog .passage") == first_sight
}

test "starting again keeps to the same morning, when that isn't the first" {
  tab = open_after([obeying_until(:train, "Go")], monday: 7)
  click_all(tab, each("Board the train, This morning again", "How to play, Restart morning 7"))
  tab.click("Restart")
  expect saved_text(tab) == `{"morning":7,"steps":[],"rules":4}`
}

test "a newcomer gets the title screen, where the keys do nothing" {
  tab = open_tab("/")
  tab.press("g")
  expect text_of(tab, ".imagined .label") == "dropped food?" and not tab.is_visible(css(".notice"))
  tab.click("Put on the harness")
  tab.reload()
  expect text_of(tab, ".clock, .route h2") == "The forecourt | 9:00"
}

test "the keys play, but none of them out of turn" {
  tab = start()
  for key in ["w", "v", "g", "g", "r", "s"] { tab.press(key) }
  expect text_of(tab, ".route h2, .margin") == "The forecourt | with 7 min to spare"
  expect saved_text(tab)
    == `{"morning":1,"steps":[{"move":"veer"},{"move":"go"},{"move":"go"}],"rules":4}`
  tab.press("w")
  tab.press("w")
  tab.press("r")
  expect tab.has_text(css(".dog .passage"), "Not on the lemons.")
  tab.press("s")
  expect tab.has_text(css(".her .passage"), "shoes are squeaking")
}

test "a second Enter after walking on makes no move" {
  tab = start()
  tab.click("Go")
  expect tab.is_focused("Walk on")
  tab.press("enter")
  tab.press("enter")
  expect text_of(tab, ".route h2, .command q") == "The ticket hall | Dobson, forward."
}

test "the help leaves the journey alone, unless it's asked to restart it" {
  tab = start()
  click_all(tab, "Veer, How to play")
  tab.press("g")
  tab.click("Back to the station")
  expect text_of(tab, ".command strong") == "Show me."
  click_all(tab, "How to play, Restart morning 1, Restart")
  expect text_of(tab, ".command q") == "Dobson, forward." and tab.count(css("dialog")) == 0
}

test "no run of clicks and reloads breaks the page" {
  set_time_limit(120s)
  start().run_random_steps(120)
}

test "a key that's held down makes one move" {
  tab = start()
  tab.key_down("r")
  for _ in 0..3 { tab.key_repeat("r") }
  tab.key_up("r")
  expect text_of(tab, ".margin") == "with 7 min 45 s to spare"
}

test "the buttons' hints follow her order" {
  tab = start()
  expect text_of(tab, ".move small")
    == "Walk straight on | Let her listen | Pull to one side | Sit down. No."
  tab.click("Veer")
  expect text_of(tab, ".move small")
    == "Take her up to it | Let her listen | Go your way | Sit down. No."
}

test "the help doesn't promise the cane at a fourth no that gets them somewhere" {
  tab = start()
  play(tab, "Refuse, Refuse, Refuse, Veer")
  expect tab.has_text(css(".her .passage"), "He draws a neat curve")
  tab.click("How to play")
  expect tab.has_text(css(".help"), "cane") and not tab.has_text(css(".help"), "fourth no")
}
