import ../rules/beats { Move }
import ../rules/mind { Record }
import ../rules/morning { Morning }
import ../rules/notices { Announcement, Sign }
import ../rules/players
import ../rules/station { Place }
import ./ending

fn words_of(text: Str) -> List<Text> {
  var plain = ""
  for byte in text.lower_ascii().bytes {
    plain.push(if byte is 'a'..='z' | '0'..='9' { byte } else { ' ' })
  }

  plain.split(' ').list().filter(word => not word.is_empty()).map(word => "{word}")
}

// These words of the notices are harmless: he uses them of what he sees for himself.
const everyday =
  "the to be is of in for at on we a are not all will from may do this before behind "
    + "no leave stand line must four trains sausage second"

fn notice_words() -> List<Text> {
  texts =
    Announcement.all.map(it => "{notices.spoken(it)}") + Sign.all.map(it => "{notices.written(it)}")
  texts.flat_map(text => words_of(text)).filter(word => not words_of(everyday).has(word))
}

fn every_line_about(thing: Thing) -> List<Str> {
  [
    dog_lines.sight(thing), dog_lines.straight_on(thing), dog_lines.showing(thing),
    dog_lines.indulgence(thing), dog_lines.way_round(thing), dog_lines.retreat(thing),
  ] + Move.all.map(move => dog_lines.objection(thing, move))
}

fn expect_no_reading(line: Str, forbidden: [Text]) {
  expect words_of(line).filter(word => forbidden.has(word)) == []
}

test "none of his lines borrows a telling word from a sign or an announcement" {
  forbidden = notice_words()
  expect ["platform", "slippery", "coaches", "4"].all(word => forbidden.has(word))
  for thing in Thing.all {
    for line in every_line_about(thing) { expect_no_reading(line, forbidden) }
  }

  for place in Place.all {
    expect_no_reading("{dog_lines.setting(place)} {dog_lines.announcement(place)}", forbidden)
  }
}

test "nor does any scene that he tells" (setup: Setup, record: Record, moves: [Move]) {
  var scene = Scene(setup, Record { justified: record.justified % 7 })
  for move in moves { scene.play(move) }
  passages = tell(scene.glimpse())
  expect passages.size == scene.beats.size + 1
  expect_no_reading(passages.join(" "), notice_words())
}

test "nor does his ending" (number: Morning, moves: [Move]) {
  glimpses = players.finished_by(number, moves).scenes().map(scene => scene.glimpse())
  expect_no_reading(ending.his(glimpses).join(" "), notice_words())
}

test "he doesn't marvel at her for knowing what he has shown her" {
  var scene = Scene(
    Setup { place: :forecourt, truth: :luggage, background: :wheels, sign: :welcome },
    Record {},
  )
  for move in [Move.veer, :go, :refuse] { scene.play(move) }
  expect tell(scene.glimpse())[3].ends_with("She knows as much as I do, so I'm not sure why.")
}

test "he answers the order that followed each move, and not the latest one" {
  setup = Setup { place: :ticket_hall, truth: :wet_floor, background: :frying, sign: :welcome }
  var scene = Scene(setup, Record { justified: 1 })
  scene.play(:veer)
  scene.play(:veer)
  passages = tell(scene.glimpse())
  expect passages[1].starts_with("I pull for the dull strip") and passages[1].contains("firm voice")
  expect passages[2].starts_with("I pull sideways") and passages[2].contains("She's asking!")
}
