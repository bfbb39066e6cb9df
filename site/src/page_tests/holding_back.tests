// Where she asks to be shown though her points would have her overrule him, and where she doesn't.
import test_tabs { BrowserTab, css }
import ../app { bars, click_all, open_after, play, text_of }
import ../rules/scripts { cart_monday, good_week, obedient_day, obeying_until }

with test_tabs

fn speaks_of_the_edge(tab: BrowserTab) -> Bool {
  tab.has_text(css(".her .passage"), "But I don't argue with him at the edge of a platform.")
}

fn expect_asking(tab: BrowserTab, guess: Str) {
  expect text_of(tab, ".imagined .label, .reasons h4") == "{guess}? | She isn't sure"
  expect tab.has_text(css(".her .passage"), "It could be {guess}.")
  expect text_of(tab, ".command strong").lower_ascii() == "show me."
}

fn time_lost_at_the_train(tab: BrowserTab) -> Text { tab.texts(css(".lost"))[6] }

test "a Stop at the drop has her ask to be shown, and she finds it unhurt" {
  tab = open_after([obeying_until(:train)])
  tab.click("Stop")
  expect bars(tab) == "nothing at all | 9 | a sheer drop | 7 | luggage | 4"
  expect_asking(tab, "a sheer drop")
  expect speaks_of_the_edge(tab) and text_of(tab, ".command q") == "What is it, then? Show me."
  tab.click("Go")
  expect text_of(tab, ".imagined .label, .command strong") == "a sheer drop! | Turn back."
  tab.click("Go")
  expect tab.has_text(css(".her .passage"), "We walk up the platform")
    and not speaks_of_the_edge(tab)
  expect text_of(tab, ".tally span") == "Proved right: 1 | Cried wolf: 0"
  tab.click("Board the train")
  expect time_lost_at_the_train(tab) == "1 min 45 s"
}

test "after a Veer at the drop, her best guess at a danger is luggage" {
  tab = open_after([obeying_until(:train)])
  tab.click("Veer")
  expect bars(tab) == "nothing at all | 8 | luggage | 6 | a sheer drop | 2"
  expect_asking(tab, "luggage")
  expect speaks_of_the_edge(tab)
}

test "a second Refuse at the drop would have made her ask anyway" {
  tab = open_after([obeying_until(:train)])
  tab.click("Refuse")
  expect bars(tab).starts_with("nothing at all | 8 | a sheer drop | 6 |")
    and speaks_of_the_edge(tab)
  expect_asking(tab, "a sheer drop")
  tab.click("Refuse")
  expect bars(tab).starts_with("a sheer drop | 11 |") and not speaks_of_the_edge(tab)
  expect bars(tab).contains("nothing at all | 8")
  expect_asking(tab, "a sheer drop")
}

test "she doesn't argue at the drop with a dog who has cried wolf twice" {
  tab = open_after(["Go / Go / Veer, Veer / Stop, Go / Go / Go / Refuse"])
  expect text_of(tab, ".tally span") == "Proved right: 0 | Cried wolf: 2"
  expect bars(tab).starts_with("nothing at all | 14 | a sheer drop | 6 |")
    and speaks_of_the_edge(tab)
  expect_asking(tab, "a sheer drop")
}

test "she doesn't argue at the drop on a Tuesday" {
  tab = open_after([obedient_day, "Stop, Go / Go / Go / Stop, Go / Go / Go / Refuse"])
  expect bars(tab).starts_with("nothing at all | 14 | a sheer drop | 11 |")
    and speaks_of_the_edge(tab)
  expect_asking(tab, "a sheer drop")
}

test "a dog who has earned it is believed at the drop" {
  tab = open_after([good_week[0].strip_suffix(", Go /") else panic("Monday ends with a Go")])
  expect bars(tab).starts_with("a sheer drop | 12 |") and not speaks_of_the_edge(tab)
  expect text_of(tab, ".reasons h4, .command strong") == "She believes you | Turn back."
  tab.click("Go")
  expect text_of(tab, ".timing strong, .margin") == "Making the 9:15 | with 1 min to spare"
}

test "a dog who just goes leads her to the brink" {
  tab = open_after([obedient_day])
  expect time_lost_at_the_train(tab) == "4 min 15 s"
  tab.click("The whole story")
  expect tab.has_text(css(".story"), "I feel the last row of studs")
}

test "on the platform, where there's no drop, she overrules him" {
  tab = open_after(["Go / Go / Go / Go / Go / Veer"])
  expect bars(tab).starts_with("a pigeon | 9 | luggage | 7 |") and not speaks_of_the_edge(tab)
  expect text_of(tab, ".reasons h4, .command strong") == "She overrules you | Forward."
}

test "after waiting for a cart in vain, she asks to be shown" {
  tab = open_after([cart_monday, "Go / Go / Go / Go / Go / Refuse"], monday: 154)
  expect bars(tab).starts_with("a service cart | 11 |")
  expect text_of(tab, ".command strong") == "Wait."
  tab.click("Go")
  expect text_of(tab, ".her .passage").starts_with("Nothing comes.")
  expect bars(tab).starts_with("dropped food | 7 | luggage | 6 |")
  expect_asking(tab, "luggage")
  expect not tab.has_text(css(".her .passage"), "edge")
  play(tab, "Go, Go")
  expect tab.has_text(css(".dog .passage"), "I take her round the outside")
  play(tab, "/ Go /")
  expect tab.texts(css(".lost"))[5] == "1 min 30 s"
  expect tab.texts(css(".verdict"))[5] == "Proved right"
}

test "once she has followed him round, she isn't sure, and has a danger in mind" {
  tab = open_after([""], monday: 13)
  play(tab, "Refuse, Refuse, Veer")
  expect bars(tab).starts_with("a pigeon | 13 | luggage | 12 |")
  expect text_of(tab, ".imagined .label, .reasons h4") == "luggage? | She isn't sure"
  expect text_of(tab, ".her .passage").ends_with("I'm calling it luggage.")
  tab.click("Walk on")
  play(tab, "Go / Go / Go / Go / Go / Go /")
  expect text_of(tab, ".findings li:first-child :is(.verdict, .belief, .lost)")
    == "Taken on trust | luggage | 1 min 15 s"
}

// Monday teaches her three times over that a Veer means a temptation. On Tuesday's stairs, the dog
// who has just cried wolf is asked to show her, and the other is believed.
test "a Veer that she'd follow from a worse dog isn't overruled from a better one" {
  monday = "Go / Veer, Veer / Veer, Veer / Veer, Veer, Veer, Veer / Go / Go / Go /"
  tab = open_after([monday, "Go / Go / Go / Refuse, Go / Refuse"], monday: 109)
  expect text_of(tab, ".tally span, .command strong")
    == "Proved right: 0 | Cried wolf: 2 | Show me."
  tab.click("Veer")
  expect text_of(tab, ".imagined .label") == "a barrier!"

  click_all(tab, "How to play, Restart morning 110, Restart")
  play(tab, obeying_until(:stairs, "Refuse"))
  expect text_of(tab, ".tally span, .command strong")
    == "Proved right: 0 | Cried wolf: 1 | Turn back."
  tab.click("Veer")
  expect bars(tab).starts_with("force of habit |")
  expect_asking(tab, "a barrier")
}
