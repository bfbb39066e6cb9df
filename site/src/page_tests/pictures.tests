// What's drawn in the two pictures, and when it goes.
import test_tabs { css, wait }
import ../app { open_after, play, start, text_of }
import ../rules/scripts { obeying_until }

with test_tabs

test "his picture shows what's really there, until it has been eaten" {
  tab = start()
  expect tab.count(css(".seen .thing.luggage")) == 1
  play(tab, "Veer, Go, Go /")
  expect tab.count(css(".seen .thing.wet_floor")) == 1 and tab.count(css(".seen .loudspeaker")) == 0
  play(tab, "Stop, Go, Go / Veer")
  expect text_of(tab, ".seen text") == "BING-BONG wah wah | mm mm ROUND"
  expect tab.count(css(".seen .sausage")) == 1 and tab.count(css(".seen .gone")) == 0
  tab.click("Veer")
  expect tab.count(css(".seen .sausage.gone")) == 1
}

test "her picture has her guess, right or wrong, until she touches the thing" {
  tab = start()
  play(tab, "Veer, Go, Go /")
  expect tab.count(css(".imagined .thing.nothing")) == 1
  expect text_of(tab, ".imagined text") == "a sizzle, onions"
  tab.click("Veer")
  expect tab.count(css(".imagined .thing.sausage")) == 1
  expect text_of(tab, ".imagined .label") == "dropped food?"
  tab.click("Stop")
  expect text_of(tab, ".imagined text") == "a sizzle, onions | squeaking shoes | a wet floor?"
  expect tab.count(css(".imagined .certain")) == 0
  tab.click("Go")
  expect tab.count(css(".imagined .thing.wet_floor.certain")) == 1
}

test "a pigeon that she can still hear hasn't flown off" {
  tab = open_after(["Veer, Go"], monday: 21)
  has_left = tab.has_text(css(".dog .passage"), "It leaves")
  tab.click("Stop")
  expect tab.has_text(css(".her .passage"), "croo")
  expect tab.count(css(".thing.pigeon")) == 2 and tab.count(css(".gone")) == 0 and not has_left
}

test "a cart that hums past her cane drives out of both pictures" {
  tab = open_after([obeying_until(:platform, "Refuse, Refuse, Refuse, Refuse")])
  expect tab.has_text(css(".her .passage"), "A service cart hums across")
  expect tab.count(css(".thing.cart.gone")) == 2
}

test "at the edge, a dog who has earned it is believed at once, and her train vanishes" {
  tab = start()
  play(tab, "Veer, Go, Go / Stop, Go, Go / Go / Go /")
  expect tab.count(css(".stops .passed")) == 4
  play(tab, "Refuse, Go / Stop, Go /")
  expect tab.count(css(".imagined .remembered")) == 1 and tab.count(css(".seen .drop")) == 1
  tab.click("Refuse")
  expect tab.has_text(css(".her .passage"), "he's been right 3 times since")
  expect tab.count(css(".imagined .remembered")) == 0 and tab.count(css(".imagined .drop")) == 1
  tab.click("Go")
  expect tab.count(css(".pair.back")) == 2
  tab.click("Board the train")
  expect text_of(tab, ".bond") == "Two of you, one opinion"
}

test "a dog who says no again at the edge stays on the platform" {
  no = each("Stop", "Veer", "Refuse")
  tab = open_after([obeying_until(:train, "Refuse, Refuse, Go, {no}")])
  wait(3s)
  expect text_of(tab, ".imagined .label") == "a sheer drop!"
  dog = tab.bounding_box(css(".seen .dobson"))
  expect dog.x + dog.width <= tab.bounding_box(css(".seen .pit")).x
}
