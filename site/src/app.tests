import test_tabs { BrowserTab, css, open_tab, wait }
import ./page_tests/page { bars, click_all, open_after, play, put_save, saved_text, start, text_of }
import ./rules/beats { Move }
import ./rules/journey { Journey }
import ./rules/mind { Heed }
import ./rules/morning { Morning }
import ./rules/scene { Scene, Setup }
import ./rules/scripts { mixed_morning, obeying_until, save_of }
import ./rules/station { Place }
import ./voices/dog
import ./voices/her
import ./voices/her_ending
import ./voices/her_lines

with test_tabs

test "a scene is told in both voices, and ends with a way on" {
  tab = start()
  expect text_of(tab, ".dog .passage").contains("a heap of boxes")
  expect text_of(tab, ".her .passage").contains("Forty paces")
  expect text_of(tab, ".command q") == "Dobson, forward."
  tab.click("Veer")
  expect text_of(tab, ".her .passage").contains("It could be luggage.")
  expect text_of(tab, ".command q") == "What is it, then? Show me."
  tab.click("Go")
  expect text_of(tab, ".command q") == "Good boy. Find a way round."
  tab.click("Go")
  expect ["Go", "Stop", "Veer", "Refuse"].all(move => tab.is_disabled(move))
  tab.click("Walk on")
  expect text_of(tab, ".route h2") == "The ticket hall" and not tab.is_disabled("Go")
}

test "the clock counts each delay, and the train slips when they've lost too long" {
  tab = start()
  expect text_of(tab, ".clock, .timing strong, .margin")
    == "9:00 | Making the 9:15 | with 8 min to spare"
  play(tab, "Veer, Go, Go")
  expect text_of(tab, ".clock, .margin") == "9:02 | with 7 min to spare"

  // Two blunders cost seven minutes, and the barrier needs a two-minute detour as well.
  play(tab, "/ Go / Go / Go / Go")
  expect text_of(tab, ".clock, .timing strong, .margin")
    == "9:15 | Making the 9:20 | with 3 min to spare"
  play(tab, "/ Go")
  expect text_of(tab, ".timing strong, .margin") == "Making the 9:35 | too late for ten"
}

test "his picture shows what's really there, until it has been eaten" {
  tab = start()
  expect tab.count(css(".seen .thing.luggage")) == 1
  play(tab, "Veer, Go, Go /")
  expect tab.count(css(".seen .thing.wet_floor")) == 1 and tab.count(css(".seen .loudspeaker")) == 0
  play(tab, "Stop, Go, Go / Veer")
  expect text_of(tab, ".seen text") == "BING-BONG wah wah | mm mm ROUND"
  expect tab.count(css(".seen .sausage")) == 1 and tab.count(css(".seen .gone")) == 0
  tab.click("Veer")
  expect tab.count(css(".seen .sausage.gone")) == 1
}

test "her picture has her guess, right or wrong, until she touches the thing" {
  tab = start()
  play(tab, "Veer, Go, Go /")
  expect tab.count(css(".imagined .thing.nothing")) == 1
  expect text_of(tab, ".imagined text") == "a sizzle, onions"
  tab.click("Veer")
  expect tab.count(css(".imagined .thing.sausage")) == 1
  expect text_of(tab, ".imagined .label") == "dropped food?"
  tab.click("Stop")
  expect text_of(tab, ".imagined text") == "a sizzle, onions | squeaking shoes | a wet floor?"
  expect tab.count(css(".imagined .certain")) == 0
  tab.click("Go")
  expect tab.count(css(".imagined .thing.wet_floor.certain")) == 1
}

test "the bars add up her reasons, with his record among them" {
  tab = start()
  expect text_of(tab, ".reasons h4") == "She suspects nothing"
  play(tab, "Veer, Go, Go / Veer")
  expect text_of(tab, ".tally span") == "Proved right: 1 | Cried wolf: 0"
  expect text_of(tab, ".reasons h4") == "She overrules you"
  expect bars(tab) == "dropped food | 9 | a wet floor | 8 | luggage | 8"
  wet_floor = ".reasons li:nth-child(2) .bar"
  expect tab.attribute(css(wet_floor), "aria-label")
    == "memory 2, senses 0, what you did 4, your record 2"
  expect (tab.attribute(css("{wet_floor} .behavior"), "style") else "").contains("20%")
  play(tab, "Stop, Go, Go / Veer")
  expect text_of(tab, ".reasons h4") == "She believes you"
  tab.click("Veer")
  expect text_of(tab, ".tally span") == "Proved right: 2 | Cried wolf: 1"
  expect text_of(tab, ".standing .note") == "She's beginning to listen."
}

test "an announcement's words reach her side only, and only after his move" {
  tab = start()
  play(tab, "Go / Go / Go /")
  expect not tab.screen().contains("platform four")
  tab.click("Veer")
  expect tab.has_text(css(".her .passage"), "platform four")
  expect tab.has_text(css(".imagined .announcement"), "platform four")
  expect not tab.has_text(css(".panel.dog"), "platform")
}

// Moves the page on to this point in a Monday, and returns what's there.
fn show(tab: BrowserTab, number: Morning, script: Str) -> Setup {
  save = save_of([script], monday: number)
  put_save(tab, save)
  save.replay().today.scene.setup
}

// A panel's words, and how much of what is drawn in it.
fn panel_of(tab: BrowserTab, panel: Str) -> Text {
  thing = tab.attribute(css("{panel} .thing"), "class") else "no thing"
  "{text_of(tab, panel)} | {thing} | {tab.count(css("{panel} *"))}"
}

test "her side of the page is the same whatever is there, until she senses it" {
  (place, move) = (each(Place.all), each("Veer", "Refuse"))
  tab = start()
  var shown = Map<Setup, Text>(), truths = Map<Setup, Set<Text>>()
  for number in 1..=20 {
    setup = show(tab, number, obeying_until(place, move))
    her_part = Setup { ..setup, truth: :nothing, sign: :welcome }
    page = "{panel_of(tab, ".panel.her")} | {text_of(tab, ".controls")}"
    expect shown.get_or_insert(her_part, page) == page
    truths.get_or_insert(her_part, Set()).add(setup.truth.name)
  }

  expect truths.any((_, names) => names.size > 1)
}

test "his side of the page is the same whatever the notices say" {
  // These are the places where the notices differ from one morning to another.
  place = each(Place.forecourt, :ticket_hall, :concourse, :platform)
  tab = start()
  var shown = Map<Setup, Text>(), setups = Set<Setup>()
  for number in 1..=30 {
    setup = Setup { ..show(tab, number, obeying_until(place)), background: :wheels }
    his_part = Setup { ..setup, sign: :welcome, announcement: setup.announcement.map(_ => :works) }
    page = panel_of(tab, ".panel.dog")
    expect shown.get_or_insert(his_part, page) == page
    setups.add(setup)
  }

  expect setups.size > shown.size
}

table heading_for(heed: Heed) -> Str {
  :overrules => "She overrules you"
  :checks    => "She isn't sure"
  :believes  => "She believes you"
}

pub fn expect_her_side(tab: BrowserTab, scene: Scene) {
  (clues, record) = (scene.clues(), scene.record)
  belief = mind.belief(clues, record)
  expect text_of(tab, ".her .passage") == her.tell(clues, record).last()
  expect tab.count(css(".imagined .thing.{belief.name}")) == 1
  if clues.met() is not none {
    expect text_of(tab, ".imagined .label, .reasons h4") == "{her_lines.name(belief)}! | She knows"
  } else if clues.was_disobeyed() {
    expect text_of(tab, ".imagined .label") == "{her_lines.name(belief)}?"
    expect text_of(tab, ".reasons h4") == heading_for(mind.heed(clues, record))
    expect tab.texts(css(".reasons b"))
      == mind.shortlist(clues, record).map(guess => "{guess.points()}")
  }

  if not scene.is_over() {
    expect text_of(tab, ".command strong") == her.speech(clues, record).1
  }
}

pub fn expect_his_side(tab: BrowserTab, scene: Scene) {
  expect text_of(tab, ".dog .passage") == dog.tell(scene.glimpse()).last()
  expect tab.count(css(".seen .thing.{scene.setup.truth.name}")) == 1

  // This leaves out his tallies, where a 4 isn't a platform.
  expect dog.borrowings(text_of(tab, ".seen, .dog .telling, .dog .note")) == []
  expect tab.attribute(css(".seen"), "aria-label") == "What Dobson sees"
  expect tab.count(css(".seen :is(title, desc, [aria-label])")) == 0
}

fn expect_ending(tab: BrowserTab, journey: Journey) {
  scenes = journey.scenes()
  her_side = scenes.map(scene => scene.clues())
  expect text_of(tab, ".bond") == her_ending.bond(her_side, journey.record()).title
  expect tab.texts(css(".her .passage"))
    == her_ending.tell(her_side, journey.record(), journey.train())
  expect dog.borrowings(text_of(tab, ".panel.dog")) == []
  tab.click("The whole story")
  expect tab.texts(css(".story .hers"))
    == scenes.flat_map(scene => her.tell(scene.clues(), scene.record)).map(it => "Mira {it}")
}

// The dog presses these keys over and over, and so is sometimes right and sometimes cries wolf.
test "all the way through a morning, the page shows what the rules have worked out" {
  (number, keys) = each((1, "vgg"), (2, "rg"), (3, "sgv"), (4, "vv"), (5, "rsgg"), (365, "vg"))
  tab = open_after([""], monday: number)
  var journey = Journey(number), turn = 0
  while not journey.has_boarded {
    expect_her_side(tab, journey.scene)
    expect_his_side(tab, journey.scene)
    if journey.scene.is_over() {
      tab.press("w")
      journey.walk_on()
      turn = 0
    } else {
      key = "{Char(keys[turn % keys.size])}"
      tab.press(key)
      journey.play(Move.all.first_where(move => move.name.starts_with(key)) else panic("no move"))
      turn += 1
    }
  }

  expect_ending(tab, journey)
}

test "the ending sets what was there beside what she thinks" {
  tab = start()
  play(tab, mixed_morning)
  expect text_of(tab, ".bond") == "A reliable witness, mostly"
  expect tab.texts(css(".truth")) == [
    "luggage", "a wet floor", "dropped food", "force of habit", "a barrier", "a service cart",
    "a sheer drop",
  ]
  expect text_of(tab, ".mistaken") == "nothing at all"
  expect tab.texts(css(".verdict")) == [
    "Proved right", "Proved right", "Cried wolf", "You obeyed", "You obeyed", "Proved right",
    "Proved right",
  ]
  expect text_of(tab, ".lost")
    == "1 min | 1 min 15 s | 45 s | none | 5 min 30 s | 1 min | 1 min 30 s"
  expect tab.texts(css(".sign"))[4] == "“Dogs must be carried on the escalator”"

  // Those delays and seven minutes' walk come to 9:18.
  expect tab.has_text(css(".panel.her"), "We catch the 9:20, and I'm at reception at 9:58")
  expect text_of(tab, ".earned strong") == "There by ten | The sausage"
}

test "the whole story has both voices, for every arrival and every move" {
  tab = start()
  play(tab, mixed_morning)
  tab.click("The whole story")
  expect tab.count(css(".story .his")) == 7 + 15 and tab.count(css(".story .hers")) == 7 + 15
  expect tab.texts(css(".story p"))[2].starts_with("Dobson I swing wide")
  expect tab.texts(css(".story p"))[3].starts_with("Mira The handle swings")
}

test "Monday starts again with a clean record and clock" {
  tab = start()
  first_sight = text_of(tab, ".dog .passage")
  play(tab, mixed_morning)
  click_all(tab, "This morning again, Restart")
  expect text_of(tab, ".clock, .tally span") == "9:00 | Proved right: 0 | Cried wolf: 0"
  expect text_of(tab, ".dog .passage") == first_sight
}

test "starting again keeps to the same morning, when that isn't the first" {
  tab = open_after([obeying_until(:train, "Go")], monday: 7)
  click_all(tab, each("Board the train, This morning again", "How to play, Restart morning 7"))
  tab.click("Restart")
  expect saved_text(tab) == `{"morning":7,"steps":[],"rules":4}`
}

test "a newcomer gets the title screen, where the keys do nothing" {
  tab = open_tab("/")
  tab.press("g")
  expect text_of(tab, ".imagined .label") == "dropped food?" and not tab.is_visible(css(".notice"))
  tab.click("Put on the harness")
  tab.reload()
  expect text_of(tab, ".clock, .route h2") == "The forecourt | 9:00"
}

test "the keys play, but none of them out of turn" {
  tab = start()
  for key in ["w", "v", "g", "g", "r", "s"] { tab.press(key) }
  expect text_of(tab, ".route h2, .margin") == "The forecourt | with 7 min to spare"
  expect saved_text(tab)
    == `{"morning":1,"steps":[{"move":"veer"},{"move":"go"},{"move":"go"}],"rules":4}`
  tab.press("w")
  tab.press("w")
  tab.press("r")
  expect tab.has_text(css(".dog .passage"), "Not on the lemons.")
  tab.press("s")
  expect tab.has_text(css(".her .passage"), "shoes are squeaking")
}

test "a second Enter after walking on makes no move" {
  tab = start()
  tab.click("Go")
  expect tab.is_focused("Walk on")
  tab.press("enter")
  tab.press("enter")
  expect text_of(tab, ".route h2, .command q") == "The ticket hall | Dobson, forward."
}

test "the help leaves the journey alone, unless it's asked to restart it" {
  tab = start()
  click_all(tab, "Veer, How to play")
  tab.press("g")
  tab.click("Back to the station")
  expect text_of(tab, ".command strong") == "Show me."
  click_all(tab, "How to play, Restart morning 1, Restart")
  expect text_of(tab, ".command q") == "Dobson, forward." and tab.count(css("dialog")) == 0
}

test "the fourth standstill brings out the cane, and costs three minutes, as the help says" {
  tab = start()
  play(tab, "Refuse, Refuse, Refuse")
  expect text_of(tab, ".margin") == "with 6 min 15 s to spare"
  tab.click("Refuse")
  expect tab.has_text(css(".her .passage"), "I get out my cane")
  expect text_of(tab, ".margin") == "with 3 min 15 s to spare"
}

test "no run of clicks and reloads breaks the page" {
  set_time_limit(120s)
  start().run_random_steps(120)
}

test "a key that's held down makes one move" {
  tab = start()
  tab.key_down("r")
  for _ in 0..3 { tab.key_repeat("r") }
  tab.key_up("r")
  expect text_of(tab, ".margin") == "with 7 min 45 s to spare"
}

test "the buttons' hints follow her order" {
  tab = start()
  expect text_of(tab, ".move small")
    == "Walk straight on | Let her listen | Pull to one side | Sit down. No."
  tab.click("Veer")
  expect text_of(tab, ".move small")
    == "Take her up to it | Let her listen | Go your way | Sit down. No."
}

test "she closes a scene by the record that he brought to it" {
  tab = start()
  play(tab, "Veer, Go, Go")
  expect text_of(tab, ".her .passage").ends_with("I'll remember how it felt.")
  expect text_of(tab, ".tally span") == "Proved right: 1 | Cried wolf: 0"
}

test "at the edge, a dog who has earned it is believed at once, and her train vanishes" {
  tab = start()
  play(tab, "Veer, Go, Go / Stop, Go, Go / Go / Go /")
  expect tab.count(css(".stops .passed")) == 4
  play(tab, "Refuse, Go / Stop, Go /")
  expect tab.count(css(".imagined .remembered")) == 1 and tab.count(css(".seen .drop")) == 1
  tab.click("Refuse")
  expect tab.has_text(css(".her .passage"), "he's been right 3 times since")
  expect tab.count(css(".imagined .remembered")) == 0 and tab.count(css(".imagined .drop")) == 1
  tab.click("Go")
  expect tab.count(css(".pair.back")) == 2
  tab.click("Board the train")
  expect text_of(tab, ".bond") == "Two of you, one opinion"
}

test "a pigeon that she can still hear hasn't flown off" {
  tab = open_after(["Veer, Go"], monday: 21)
  has_left = tab.has_text(css(".dog .passage"), "It leaves")
  tab.click("Stop")
  expect tab.has_text(css(".her .passage"), "croo")
  expect tab.count(css(".thing.pigeon")) == 2 and tab.count(css(".gone")) == 0 and not has_left
}

test "a cart that hums past her cane drives out of both pictures" {
  tab = open_after([obeying_until(:platform, "Refuse, Refuse, Refuse, Refuse")])
  expect tab.has_text(css(".her .passage"), "A service cart hums across")
  expect tab.count(css(".thing.cart.gone")) == 2
}

test "a dog who says no again at the edge stays on the platform" {
  no = each("Stop", "Veer", "Refuse")
  tab = open_after([obeying_until(:train, "Refuse, Refuse, Go, {no}")])
  wait(3s)
  expect text_of(tab, ".imagined .label") == "a sheer drop!"
  dog = tab.bounding_box(css(".seen .dobson"))
  expect dog.x + dog.width <= tab.bounding_box(css(".seen .pit")).x
}

test "the help doesn't promise the cane at a fourth no that gets them somewhere" {
  tab = start()
  play(tab, "Refuse, Refuse, Refuse, Veer")
  expect tab.has_text(css(".her .passage"), "He draws a neat curve")
  tab.click("How to play")
  expect tab.has_text(css(".help"), "cane") and not tab.has_text(css(".help"), "fourth no")
}
