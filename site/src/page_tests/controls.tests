// The title screen, the buttons, the keys and the help.
import test_tabs { css, open_tab }
import ../app { ask_for_week, click_all, play, saved_text, start, text_of }

with test_tabs

test "a newcomer gets the title screen, where the keys do nothing" {
  tab = open_tab("/")
  tab.press("g")
  expect text_of(tab, ".imagined .label") == "dropped food?" and not tab.is_visible(css(".notice"))
  tab.click("Put on the harness")
  tab.reload()
  expect text_of(tab, ".clock, .route h2") == "The forecourt | 9:00"
}

test "the buttons' hints follow her order" {
  tab = start()
  expect text_of(tab, ".move small")
    == "Walk straight on | Let her listen | Pull to one side | Sit down. No."
  tab.click("Veer")
  expect text_of(tab, ".move small")
    == "Take her up to it | Let her listen | Go your way | Sit down. No."
}

test "the keys play, but none of them out of turn" {
  tab = start()
  for key in ["w", "v", "g", "g", "r", "s"] { tab.press(key) }
  expect text_of(tab, ".route h2, .margin") == "The forecourt | with 7 min to spare"
  expect saved_text(tab)
    == `{"morning":1,"steps":[{"move":"veer"},{"move":"go"},{"move":"go"}],"rules":4}`
  tab.press("w")
  tab.press("w")
  tab.press("r")
  expect tab.has_text(css(".dog .passage"), "Not on the lemons.")
  tab.press("s")
  expect tab.has_text(css(".her .passage"), "shoes are squeaking")
}

test "a key that's held down makes one move" {
  tab = start()
  tab.key_down("r")
  for _ in 0..3 { tab.key_repeat("r") }
  tab.key_up("r")
  expect text_of(tab, ".margin") == "with 7 min 45 s to spare"
}

test "a second Enter after walking on makes no move" {
  tab = start()
  tab.click("Go")
  expect tab.is_focused("Walk on")
  tab.press("enter")
  tab.press("enter")
  expect text_of(tab, ".route h2, .command q") == "The ticket hall | Dobson, forward."
}

test "the game's keys make no move from the box, or from a question" {
  tab = start()
  click_all(tab, "Veer, How to play")
  before = saved_text(tab)
  tab.press_in("Monday's number", "g")
  ask_for_week(tab, "9")
  tab.press("g")
  expect tab.is_visible("Start") and saved_text(tab) == before
}

test "the help leaves the journey alone, unless it's asked to restart it" {
  tab = start()
  click_all(tab, "Veer, How to play")
  tab.press("g")
  tab.click("Back to the station")
  expect text_of(tab, ".command strong") == "Show me."
  click_all(tab, "How to play, Restart morning 1, Restart")
  expect text_of(tab, ".command q") == "Dobson, forward." and tab.count(css("dialog")) == 0
}

test "the help doesn't promise the cane at a fourth no that gets them somewhere" {
  tab = start()
  play(tab, "Refuse, Refuse, Refuse, Veer")
  expect tab.has_text(css(".her .passage"), "He draws a neat curve")
  tab.click("How to play")
  expect tab.has_text(css(".help"), "cane") and not tab.has_text(css(".help"), "fourth no")
}

test "the help tells of the drop" {
  tab = start()
  tab.click("How to play")
  expect tab.has_text(css(".help"), "a drop, she asks to be shown rather than overrule you.")
}

test "the help explains the week" {
  tab = start()
  tab.click("How to play")
  for words in ["all five days", "30 seconds later", "halved", "2 more points", "up to 3"] {
    expect tab.has_text(css(".help"), words)
  }

  expect tab.is_focused("Back to the station")
}

test "no run of clicks and reloads breaks the page" {
  set_time_limit(120s)
  start().run_random_steps(120)
}
