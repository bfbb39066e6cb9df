// Each side of the page shows what the rules have worked out, and nothing that its narrator can't
// know.
import test_tabs { BrowserTab, css }
import ../app { open_after, play, put_save, start, text_of }
import ../rules/beats { Move }
import ../rules/journey { Journey }
import ../rules/mind { Heed }
import ../rules/morning { Morning }
import ../rules/scene { Scene, Setup }
import ../rules/scripts { good_week, moves_in, obeying_until, save_of, scripted }
import ../rules/station { Place }
import ../voices/dog
import ../voices/her
import ../voices/her_ending
import ../voices/her_lines

with test_tabs

test "an announcement's words reach her side only, and only after his move" {
  tab = start()
  play(tab, "Go / Go / Go /")
  expect not tab.screen().contains("platform four")
  tab.click("Veer")
  expect tab.has_text(css(".her .passage"), "platform four")
  expect tab.has_text(css(".imagined .announcement"), "platform four")
  expect not tab.has_text(css(".panel.dog"), "platform")
}

// Moves the page on to this point in a Monday, and returns what's there.
fn show(tab: BrowserTab, number: Morning, script: Str) -> Setup {
  save = save_of([script], monday: number)
  put_save(tab, save)
  save.replay().today.scene.setup
}

// A panel's words, and how much of what is drawn in it.
fn panel_of(tab: BrowserTab, panel: Str) -> Text {
  thing = tab.attribute(css("{panel} .thing"), "class") else "no thing"
  "{text_of(tab, panel)} | {thing} | {tab.count(css("{panel} *"))}"
}

test "her side of the page is the same whatever is there, until she senses it" {
  (place, move) = (each(Place.all), each("Veer", "Refuse"))
  tab = start()
  var shown = Map<Setup, Text>(), truths = Map<Setup, Set<Text>>()
  for number in 1..=20 {
    setup = show(tab, number, obeying_until(place, move))
    her_part = Setup { ..setup, truth: :nothing, sign: :welcome }
    page = "{panel_of(tab, ".panel.her")} | {text_of(tab, ".controls")}"
    expect shown.get_or_insert(her_part, page) == page
    truths.get_or_insert(her_part, Set()).add(setup.truth.name)
  }

  expect truths.any((_, names) => names.size > 1)
}

test "his side of the page is the same whatever the notices say" {
  // These are the places where the notices differ from one morning to another.
  place = each(Place.forecourt, :ticket_hall, :concourse, :platform)
  tab = start()
  var shown = Map<Setup, Text>(), setups = Set<Setup>()
  for number in 1..=30 {
    setup = Setup { ..show(tab, number, obeying_until(place)), background: :wheels }
    his_part = Setup { ..setup, sign: :welcome, announcement: setup.announcement.map(_ => :works) }
    page = panel_of(tab, ".panel.dog")
    expect shown.get_or_insert(his_part, page) == page
    setups.add(setup)
  }

  expect setups.size > shown.size
}

table heading_for(heed: Heed) -> Str {
  :overrules => "She overrules you"
  :checks    => "She isn't sure"
  :believes  => "She believes you"
}

fn expect_her_side(tab: BrowserTab, scene: Scene) {
  (clues, record) = (scene.clues(), scene.record)
  belief = mind.belief(clues, record)
  expect text_of(tab, ".her .passage") == her.tell(clues, record).last()
  expect tab.count(css(".imagined .thing.{belief.name}")) == 1
  if clues.met() is not none {
    expect text_of(tab, ".imagined .label, .reasons h4") == "{her_lines.name(belief)}! | She knows"
  } else if clues.was_disobeyed() {
    expect text_of(tab, ".imagined .label") == "{her_lines.name(belief)}?"
    expect text_of(tab, ".reasons h4") == heading_for(mind.heed(clues, record))
    expect tab.texts(css(".reasons b"))
      == mind.shortlist(clues, record).map(guess => "{guess.points()}")
  }

  if not scene.is_over() {
    expect text_of(tab, ".command strong") == her.speech(clues, record).1
  }
}

fn expect_his_side(tab: BrowserTab, scene: Scene) {
  expect text_of(tab, ".dog .passage") == dog.tell(scene.glimpse()).last()
  expect tab.count(css(".seen .thing.{scene.setup.truth.name}")) == 1

  // This leaves out his tallies, where a 4 isn't a platform.
  expect dog.borrowings(text_of(tab, ".seen, .dog .telling, .dog .note")) == []
  expect tab.attribute(css(".seen"), "aria-label") == "What Dobson sees"
  expect tab.count(css(".seen :is(title, desc, [aria-label])")) == 0
}

fn expect_ending(tab: BrowserTab, journey: Journey) {
  scenes = journey.scenes()
  her_side = scenes.map(scene => scene.clues())
  expect text_of(tab, ".bond") == her_ending.bond(her_side, journey.record()).title
  expect tab.texts(css(".her .passage"))
    == her_ending.at_interview(her_side, journey.record(), journey.train())
  expect dog.borrowings(text_of(tab, ".panel.dog")) == []
  tab.click("The whole story")
  expect tab.texts(css(".story .hers"))
    == scenes.flat_map(scene => her.tell(scene.clues(), scene.record)).map(it => "Mira {it}")
}

// Plays a day by the keys, on the page and in the rules alike, and compares them before each step.
fn follow_day(tab: BrowserTab, edit journey: Journey, choose: fn(Scene) -> Move) {
  while not journey.has_boarded {
    expect_her_side(tab, journey.scene)
    expect_his_side(tab, journey.scene)
    if journey.scene.is_over() {
      tab.press("w")
      journey.walk_on()
    } else {
      move = choose(journey.scene)
      tab.press(move.name.first_bytes(1))
      journey.play(move)
    }
  }
}

// He goes through these moves afresh in each scene, and so is sometimes right and sometimes cries
// wolf.
test "all the way through a Monday, the page shows what the rules have worked out" {
  (number, labels) = each(
    (1, "Veer, Go, Go"),
    (2, "Refuse, Go"),
    (3, "Stop, Go, Veer"),
    (4, "Veer"),
    (5, "Refuse, Stop, Go, Go"),
    (365, "Veer, Go"),
  )
  tab = open_after([""], monday: number)
  moves = moves_in(labels)
  var journey = Journey(number)
  follow_day(tab, edit journey, scene => moves[scene.beats.size % moves.size])
  expect_ending(tab, journey)
}

// He goes round and round these moves all day.
test "all the way through a later day, the page shows what the rules have worked out" {
  (count, labels) = each((1, "Veer, Go"), (4, "Stop, Refuse, Go"))
  tab = open_after(good_week[..count])
  tab.click("Tomorrow")
  moves = moves_in(labels)
  var journey = scripted(good_week[..count] + [""]).today, turn = -1
  follow_day(tab, edit journey, _ => {
    turn += 1
    moves[turn % moves.size]
  })

  expect dog.borrowings(text_of(tab, ".panel.dog")) == []
}
