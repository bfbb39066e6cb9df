// What fits on a phone's screen, upright and sideways. These run in Chromium, which has layout.
import test_tabs { BrowserTab, css, wait }
import ../app { bars, click_all, open_after, open_save, play, put_save, start, text_of }
import ../rules/dawn { Dawn }
import ../rules/days { Day }
import ../rules/mind { Record }
import ../rules/morning { Morning }
import ../rules/scene { Scene, Setup }
import ../rules/scripts { good_week, mixed_morning, obedient_day, obeying_until, save_of }
import ../rules/station { Place }
import ../voices/dog

with test_tabs

const upright_phones = [(390, 760), (360, 740)]
const sideways_phones = [(740, 360), (667, 375), (844, 390)]

// Each of these is wholly on the screen, and none covers another.
fn expect_in_sight(tab: BrowserTab, screen: (Int, Int), parts: [Str]) {
  boxes = parts.map(part => tab.bounding_box(css(part)))
  for index, box in boxes {
    (right, bottom) = (box.x + box.width, box.y + box.height)
    expect box.width > 0.0 and box.x >= 0.0 and right <= F64(screen.0)
    expect box.height > 0.0 and box.y >= 0.0 and bottom <= F64(screen.1)
    for other in boxes[..index] {
      expect other.x >= right
        or other.y >= bottom
        or other.x + other.width <= box.x
        or other.y + other.height <= box.y
    }
  }

  expect not tab.overflows_horizontally(css("html"))
}

const his_side_and_the_moves = [".masthead", ".seen", ".dog .passage", ".command q", ".moves"]

test "on a phone, both voices and the moves are on the first screen" {
  tab = start()
  tab.resize(390, 760)
  wait(2s)
  expect not tab.overflows_horizontally(css("html"))
  hers = tab.bounding_box(css(".her .passage"))
  controls = tab.bounding_box(css(".controls"))
  expect tab.bounding_box(css(".dog .passage")).y < hers.y and hers.y + hers.height <= controls.y
  expect controls.y + controls.height <= 761.0
  play(tab, mixed_morning)
  expect not tab.overflows_horizontally(css("html"))
}

test "on a phone, the first Veer shows all three bars, with the rest of the scene" {
  tab = start()
  tab.resize(390, 760)
  tab.click("Veer")
  wait(2s)
  expect bars(tab) == "luggage | 8 | something overhead | 6 | a pigeon | 6"

  // Each of these is on the screen, and wholly below the one before.
  var bottom = 0.0
  for part in [
    ".masthead", ".seen", ".dog .passage", ".her .passage", ".imagined", ".reasons header",
    ".reasons li:nth-child(1)", ".reasons li:nth-child(2)", ".reasons li:nth-child(3)", ".controls",
  ] {
    box = tab.bounding_box(css(part))
    expect box.y >= bottom and box.height > 0.0
    bottom = box.y + box.height
  }

  expect bottom <= 760.0 and not tab.overflows_horizontally(css("html"))
  expect [".command q", ".moves"].all(part => tab.is_visible(css(part)))
}

test "on a phone, the day, both voices and the dialogs all fit" {
  set_time_limit(120s)
  screen = (360, 740)
  tab = open_after(good_week[..2])
  tab.resize(screen.0, screen.1)
  tab.click("Tomorrow")
  wait(2s)
  expect_in_sight(tab, screen, [".day"])
  hers = tab.bounding_box(css(".her .passage"))
  expect hers.y + hers.height <= tab.bounding_box(css(".controls")).y
  tab.click("What she has learned")
  wait(1s)
  expect_in_sight(tab, screen, [".learned"])
  click_all(tab, "Close, How to play")
  wait(1s)
  expect_in_sight(tab, screen, [".help h2", ".help footer"])
  tab.click("New week")
  expect_in_sight(tab, screen, [".new-week p"])
  expect not tab.overflows_horizontally(css(".help"))
}

test "on a phone, Friday's ending and its table fit the screen's width" {
  tab = open_after(good_week)
  tab.resize(360, 740)
  wait(1s)
  expect not tab.overflows_horizontally(css("html"))
  expect not tab.overflows_horizontally(css(".summary"))
}

test "on a phone held sideways, he sees the wet floor before he has to move" {
  set_time_limit(120s)
  screen = each(sideways_phones)
  tab = start()
  tab.resize(screen.0, screen.1)
  play(tab, "Veer, Go, Go /")
  wait(2s)
  expect tab.is_visible(css(".seen .wet_floor")) and tab.is_visible(css(".seen .dobson"))
  expect text_of(tab, ".command q") == "Dobson, forward."
  expect_in_sight(tab, screen, his_side_and_the_moves)

  // The rest is a scroll away, and can be brought clear of the moves.
  for part in [".imagined", ".her .passage", ".reasons", ".footing.standing"] {
    tab.scroll_by(css(".controls"), 0.0, tab.bounding_box(css(part)).y - 4.0)
    expect_in_sight(tab, screen, [part, ".controls"])
  }

  play(tab, "Go /")
  wait(2s)
  expect_in_sight(tab, screen, his_side_and_the_moves)
}

// The Monday of the week in which he has the most to say, on arriving at this place on this day.
fn wordiest_week(day: Day, place: Place, mornings: [List<Setup>]) -> Morning {
  sizes = mornings.map(
    setups => dog.tell(Scene(setups[Int(place)], Record {}, Dawn { day }).glimpse())[0].size
  )
  at = sizes.find(sizes.max() else 0) else panic("there are no mornings")
  (at - Int(day)).floor_mod(mornings.size) + 1
}

test "every scene opens with his side and the moves in sight, however the phone is held" {
  set_time_limit(120s)
  today = each(Day.all)
  var mornings = List<List<Setup>>()
  for number in 1..=morning.mornings_in_all { mornings.push(morning.deal_day(number, today)) }
  tab = start()
  for place in Place.all {
    days = List<Text>.filled(Int(today), obedient_day) + [obeying_until(place)]
    put_save(tab, save_of(days, monday: wordiest_week(today, place, mornings)))
    wait(1s)
    expect text_of(tab, ".day strong, .route h2") == "{today.title} | {place.title}"
    for screen in sideways_phones[..] + upright_phones[..] {
      tab.resize(screen.0, screen.1)
      expect_in_sight(tab, screen, his_side_and_the_moves)
    }
  }
}

test "the notice of a cut is in sight, and covers nothing, on any screen" {
  set_time_limit(120s)
  tab = open_save(scripts.second_edition_week())
  wait(2s)
  for screen in sideways_phones[..] + upright_phones[..] + [(1280, 720)][..] {
    tab.resize(screen.0, screen.1)
    expect_in_sight(tab, screen, his_side_and_the_moves[..] + [".notice"][..])
  }
}
