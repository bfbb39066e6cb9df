// Playing a scene: the two voices, the clock, her bars and the cane.
import test_tabs { css }
import ../app { bars, open_after, play, start, text_of }
import ../rules/scripts { obeying_until }

with test_tabs

// README.md gives this scene as its example.
test "a scene is told in both voices, and ends with a way on" {
  tab = start()
  expect text_of(tab, ".dog .passage").contains("a heap of boxes")
  expect text_of(tab, ".her .passage").contains("Forty paces")
  expect text_of(tab, ".command q") == "Dobson, forward."
  tab.click("Veer")
  expect text_of(tab, ".her .passage")
    == "The handle swings off our line. It could be luggage. Or it could be a pigeon."
  expect text_of(tab, ".command q") == "What is it, then? Show me."
  tab.click("Go")
  expect text_of(tab, ".command q") == "Good boy. Find a way round."
  tab.click("Go")
  expect text_of(tab, ".timing strong, .margin, .tally span")
    == "Making the 9:15 | with 7 min to spare | Proved right: 1 | Cried wolf: 0"
  expect ["Go", "Stop", "Veer", "Refuse"].all(move => tab.is_disabled(move))
  tab.click("Walk on")
  expect text_of(tab, ".route h2") == "The ticket hall" and not tab.is_disabled("Go")
}

test "the clock counts each delay, and the train slips when they've lost too long" {
  tab = start()
  expect text_of(tab, ".clock, .timing strong, .margin")
    == "9:00 | Making the 9:15 | with 8 min to spare"
  play(tab, "Veer, Go, Go")
  expect text_of(tab, ".clock, .margin") == "9:02 | with 7 min to spare"

  // Two blunders cost seven minutes, and the barrier needs a two-minute detour as well.
  play(tab, "/ Go / Go / Go / Go")
  expect text_of(tab, ".clock, .timing strong, .margin")
    == "9:15 | Making the 9:20 | with 3 min to spare"
  play(tab, "/ Go")
  expect text_of(tab, ".timing strong, .margin") == "Making the 9:35 | too late for ten"
}

test "they make the 9:15 if they reach its door just as it leaves" {
  tab = start()
  play(tab, "Stop, Go / Stop, Go, Veer / Go / Go / Stop, Stop, Go, Go / Stop, Go / Refuse, Go")
  expect text_of(tab, ".clock, .timing strong, .margin")
    == "9:15 | Making the 9:15 | with nothing to spare"
  expect text_of(tab, ".tally span, .standing .note")
    == "Proved right: 3 | Cried wolf: 0 | Your no is as good as her own."
  tab.click("Board the train")
  expect text_of(tab, ".earned strong")
    == "Not a scratch | There by ten | Time for tea | Understood"
}

test "they miss the 9:15 by 15 seconds, though the clock still says 9:15" {
  tab = start()
  play(
    tab,
    "Stop, Go / Stop, Refuse, Veer / Go / Go / Refuse, Stop, Go / Stop, Go / Refuse, Refuse, Go",
  )
  expect text_of(tab, ".clock, .timing strong, .margin")
    == "9:15 | Making the 9:20 | with 4 min 45 s to spare"
  expect tab.texts(css(".tally span"))[0] == "Proved right: 1"
  tab.click("Board the train")
  expect text_of(tab, ".bond") == "The start of a language"
  expect tab.has_text(css(".panel.her"), "We haven't many words yet.")
  expect text_of(tab, ".earned strong") == "Not a scratch | There by ten | Understood"
}

test "the bars add up her reasons, with his record among them" {
  tab = start()
  expect text_of(tab, ".reasons h4") == "She suspects nothing"
  play(tab, "Veer, Go, Go / Veer")
  expect text_of(tab, ".tally span") == "Proved right: 1 | Cried wolf: 0"
  expect text_of(tab, ".reasons h4") == "She overrules you"
  expect bars(tab) == "dropped food | 9 | a wet floor | 8 | luggage | 8"
  wet_floor = ".reasons li:nth-child(2) .bar"
  expect tab.attribute(css(wet_floor), "aria-label")
    == "memory 2, senses 0, what you did 4, your record 2"
  expect (tab.attribute(css("{wet_floor} .behavior"), "style") else "").contains("20%")
  play(tab, "Stop, Go, Go / Veer")
  expect text_of(tab, ".reasons h4") == "She believes you"
  tab.click("Veer")
  expect text_of(tab, ".tally span") == "Proved right: 2 | Cried wolf: 1"
  expect text_of(tab, ".standing .note") == "She's beginning to listen."
}

test "she closes a scene by the record that he brought to it" {
  tab = start()
  play(tab, "Veer, Go, Go")
  expect text_of(tab, ".her .passage").ends_with("I'll remember how it felt.")
  expect text_of(tab, ".tally span") == "Proved right: 1 | Cried wolf: 0"
}

test "once she has met the barrier, another Veer costs time and her plan stands" {
  tab = start()
  play(tab, "Veer, Go, Go / Veer, Veer, Go, Go / Go / Go / Veer, Veer")
  expect text_of(tab, ".her .passage")
    .starts_with("He casts left and right, and finds no way round.")
  expect text_of(tab, ".margin, .imagined .label, .command strong")
    == "with 4 min 15 s to spare | a barrier! | Turn back."
  tab.click("Veer")
  expect tab.has_text(
    css(".her .passage"),
    "But I know what this is. It's a barrier, and my plan stands.",
  )
  expect text_of(tab, ".margin, .command strong") == "with 3 min 30 s to spare | Turn back."
}

test "the fourth standstill brings out the cane, and costs three minutes, as the help says" {
  tab = start()
  play(tab, "Refuse, Refuse, Refuse")
  expect text_of(tab, ".margin") == "with 6 min 15 s to spare"
  tab.click("Refuse")
  expect tab.has_text(css(".her .passage"), "I get out my cane")
  expect text_of(tab, ".margin") == "with 3 min 15 s to spare"
}

test "where nothing is in the way at the train, her hand finds its door" {
  tab = open_after([obeying_until(:train)], monday: 32)
  play(tab, "Stop, Go")
  expect text_of(tab, ".her .passage")
    == "I reach out, and my hand finds the train's door, just where it should be."
  expect text_of(tab, ".command q") == "The door's right there. Forward."
  play(tab, "Go /")
  expect tab.texts(css(".lost"))[6] == "1 min" and tab.texts(css(".verdict"))[6] == "Cried wolf"
}

test "where nothing is in the way at the train, her cane finds its door" {
  tab = open_after([obeying_until(:train)], monday: 32)
  play(tab, "Refuse, Refuse, Refuse, Refuse")
  expect tab.has_text(css(".her .passage"), "The cane finds the train's door")
  expect not tab.has_text(css(".her .passage"), "empty air")
}
