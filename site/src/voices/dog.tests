import codec
import sha256
import ../rules/beats { Event, Move }
import ../rules/days { Day }
import ../rules/mind { Record }
import ../rules/morning { Morning }
import ../rules/notices { Announcement, Sign }
import ../rules/players
import ../rules/plays { played, setup_at }
import ../rules/station { Place }
import ./dog_ending

fn words_of(text: Str) -> List<Text> {
  var plain = ""
  for byte in text.lower_ascii().bytes {
    plain.push(if byte is 'a'..='z' | '0'..='9' { byte } else { ' ' })
  }

  plain.split(' ').list().filter(word => not word.is_empty()).map(word => "{word}")
}

// Each place has its own notices, so what he says on arriving is where their meaning could most
// easily slip in, and in words that no test would know. So these lines have been read against
// notices.stet one by one. If you change one, read it against them again. His other days'
// openings have been read too, and are pinned by the fingerprint below.
table vetted_setting(place: Place) -> Str {
  :forecourt   => "Wind, damp stone, and a great many ankles. I am wearing the harness, so I am a professional."
  :ticket_hall => "The big room where people stand in rows and nobody gets a biscuit."
  :concourse   => "The Hall of Smells. It has been explained to me that none of it is mine."
  :fork        => "Here the floor goes two ways, and people stare up at a wall of little lights. I have never seen it do anything."
  :stairs      => "Stairs next. I am well known for my stairs."
  :platform    => "The long thin place with the bumpy edge. Iron, oil, old rain."
  :train       => "Nearly done. Soon there will be the floor that hums, and I can lie on her feet."
}

table vetted_noise(place: Place) -> Str {
  :forecourt or :stairs     => "A pole goes bing-bong and mumbles."
  :ticket_hall or :platform => "The ceiling is barking again."
  :concourse or :train      => "Bing-bong, says the ceiling, and then a lot more."
  :fork                     => "The ceiling barks, and she goes very still."
}

// These words of the notices are harmless: they're grammar, or things that he sees for himself.
const everyday = "the to be is of in for at on we a are not all will from do this no "
  + "floor dog pigeon sausage sausages"

// Words for a notice, or for what it does.
const reporting =
  "ceiling pole speaker loudspeaker board sign notice poster screen lights letters writing "
    + "announce announcement bark barking bing says said tells reads word"

// The only ways in which he may use any other word of a notice, or a reporting one.
const own_phrases: List<Text> = [
  "real floor behind it",
  "I stand still",
  "We both stand there",
  "off our line",
  "stands a pigeon",
  "so we must go round",
  "four feet",
  "one who leaves first",
  "it smells of trains",
  "doesn't smell of trains",
  "reaches out for the train",
  "whole second station",
  "It says something.",
  "to notice her mistake",
  "never said a word",
  "what she can tell through",
  "how to tell her.",
  "people stand in rows",
  "BING-BONG wah wah",
  "a wall of little lights. I have never seen it do anything.",
]

fn notice_texts() -> List<Text> {
  Announcement.all.map(it => "{notices.spoken(it)}") + Sign.all.map(it => "{notices.written(it)}")
}

// This is the same for "coach" and "coaches", and for "leave" and "leaves".
fn stem(word: Str) -> Text {
  if word.size <= 3 { return word }
  word.strip_suffix(if word.ends_with("ches") { "es" } else { "s" }) else word
}

fn runs_of_three(text: Str) -> List<Text> {
  words = words_of(text)
  var runs = List<Text>()
  for end in 3..=words.size { runs.push(words[end - 3..end].join(" ")) }
  runs
}

// The words and phrases of his that may have come from a notice.
pub fn borrowings(line: Str) -> List<Text> {
  quotations = notice_texts().flat_map(text => runs_of_three(text))
  telling = words_of("{notice_texts().join(" ")} {reporting}").map(word => stem(word))
  harmless = words_of(everyday)
  var rest = "{line}"
  for phrase in own_phrases + Place.all.map(place => "{vetted_noise(place)}") {
    rest = rest.replace(phrase, "")
  }

  words_of(rest).filter(word => telling.has(stem(word)) and not harmless.has(word))
    + runs_of_three(line).filter(run => quotations.has(run))
}

test borrowings {
  "The ceiling barks that all trains will leave from four." => [
    "ceiling", "barks", "trains", "leave", "four", "will leave from",
  ]
  "The board tells her to stand behind the line."           => [
    "board", "tells", "stand", "behind", "line", "stand behind the",
  ]
  "Platform 4: slippery coaches"                            => ["platform", "4", "slippery", "coaches"]
  "It's one coach short."                                   => ["coach"]
  "I stop dead, all four feet at once."                     => []
}

test "no notice, told in his voice, would get past these tests" {
  for text in notice_texts() { expect not borrowings(text).is_empty() }
}

test "on arriving, he says only what has been vetted, and what he sees" {
  telling = words_of(notice_texts().join(" ")).filter(word => not words_of(everyday).has(word))
  for place in Place.all {
    expect borrowings(vetted_setting(place)) == []
    expect words_of(vetted_noise(place)).filter(word => telling.has(word)) == []
    for truth in Thing.all {
      quiet = Glimpse { place, truth, has_announcement: false, beats: [], order: :forward }
      sight = dog_lines.sight(truth, :monday)
      expect tell(quiet) == ["{vetted_setting(place)} {sight}"]
      expect tell(Glimpse { ..quiet, has_announcement: true })
        == ["{vetted_setting(place)} {vetted_noise(place)} {sight}"]
    }
  }
}

// Every beat, after each kind of history that he tells differently. Many of these can't happen.
fn all_histories() -> List<List<Beat>> {
  balk = Beat { order: :forward, move: :refuse, event: :balked }
  look = Beat { order: :show_me, move: :go, event: :shown }
  starts: List<List<Beat>> = [[], [balk], [balk, balk], [balk, look]]
  lasts = Event.all.flat_map(event => Move.all.map(move => Beat { ..balk, move, event }))
  starts.flat_map(start => lasts.map(last => start + [last]))
}

fn openings(place: Place, truth: Thing) -> List<Text> {
  Day.all.flat_map(day => tell(Glimpse {
    place,
    truth,
    has_announcement: true,
    beats: [],
    order: :forward,
    day,
  }))
}

test "he opens no place in the same words on two days" {
  starts = openings(each(Place.all), :nothing).map(it => it.first_bytes(16).lower_ascii())
  expect Set.of(starts).size == 5
}

fn all_his_passages() -> Set<Text> {
  var passages = Set.of(Order.all.map(order => "{as_he_hears(order)}"))
  for place in Place.all {
    for passage in Thing.all.flat_map(truth => openings(place, truth)) { passages.add(passage) }
  }

  for beats in all_histories() {
    for truth in Thing.all {
      for order in Order.all {
        glimpse = Glimpse { place: :fork, truth, has_announcement: true, beats, order }
        for passage in tell(glimpse) + dog_ending.at_interview([glimpse]) { passages.add(passage) }
      }

      scene = Glimpse { place: :fork, truth, has_announcement: true, beats, order: :forward }
      passages.add(dog_ending.what_we_are([scene]))
      for passage in Day.all.flat_map(day => dog_ending.at_work([scene], day)) {
        passages.add(passage)
      }
    }
  }

  passages
}

test "none of his lines borrows a telling word from a sign or an announcement" {
  for passage in all_his_passages() { expect borrowings(passage) == [] }
}

test "no scene that he tells borrows a telling word from a notice" (
  setup: Setup,
  record: Record,
  moves: [Move],
) {
  scene = played(setup, Record { justified: record.justified % 7 }, moves)
  passages = tell(scene.glimpse())
  expect passages.size == scene.beats.size + 1
  expect borrowings(passages.join(" ")) == []
}

test "his interview borrows no telling word from a notice" (number: Morning, moves: [Move]) {
  glimpses = players.finished_by(number, moves).scenes().map(scene => scene.glimpse())
  expect borrowings(dog_ending.at_interview(glimpses).join(" ")) == []
}

// A line could still give a notice away in other words, which only a reader would see. So if you
// change one, read it against notices.stet before you bring this fingerprint up to date.
test "every line of his has been read against the notices" {
  var passages = List<Text>()
  for passage in all_his_passages() { passages.push(passage) }
  expect codec.hex(sha256.sha256(passages.sorted().join("\n"))[..8]) == "756a41b4eb40767d"
}

test "he doesn't marvel at her for knowing what he has shown her" {
  scene = played(setup_at(:forecourt, :luggage, :wheels), Record {}, [:veer, :go, :refuse])
  expect tell(scene.glimpse())[3].ends_with("She knows as much as I do, so I'm not sure why.")
}

test "he answers the order that followed each move, and not the latest one" {
  setup = setup_at(:ticket_hall, :wet_floor, :frying)
  scene = played(setup, Record { justified: 1 }, [:veer, :veer])
  passages = tell(scene.glimpse())
  expect passages[1].starts_with("I pull for the dull strip") and passages[1].contains("firm voice")
  expect passages[2].starts_with("I pull sideways") and passages[2].contains("She's asking!")
}
