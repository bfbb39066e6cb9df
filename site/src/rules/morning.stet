// What the station has in store. A morning's number always deals the same morning.
import random
import ./days { Day }
import ./notices { Announcement, Sign }
import ./scene { Setup }
import ./station { Place, Sound, Thing }

pub const mornings_in_all = 365

pub type Morning = Int where 1 <= it <= mornings_in_all

pub fn following(morning: Morning) -> Morning { morning % mornings_in_all + 1 }

// A number that someone has typed.
pub fn read(typed: Str) -> Morning? { Morning.of(try typed.trim().parse_digits(10)) }

fn preceding(morning: Morning) -> Morning {
  claim following(result) == morning

  if morning == 1 { mornings_in_all } else { morning - 1 }
}

// The first morning is written by hand, so that it teaches the game and builds to its last scene.
const first_morning: List<Setup> = [
  Setup { place: :forecourt, truth: :luggage, background: :wheels, sign: :welcome },
  Setup { place: :ticket_hall, truth: :wet_floor, background: :frying, sign: :look_out },
  Setup {
    place: :concourse,
    truth: :sausage,
    background: :bucket,
    sign: :offer,
    announcement: :slippery,
  },
  Setup {
    place: :fork,
    truth: :usual_way,
    background: :wheels,
    sign: :departures,
    announcement: :moved,
  },
  Setup { place: :stairs, truth: :barrier, background: :wings, sign: :carry_dogs },
  Setup {
    place: :platform,
    truth: :cart,
    background: :wings,
    sign: :no_dogs,
    announcement: :vehicles,
  },
  Setup { place: :train, truth: :drop, background: :engine, sign: :stand_back },
]

table truths(place: Place) -> List<Thing> {
  :forecourt   => [:luggage, :ladder, :pigeon, :barrier, :nothing]
  :ticket_hall => [:wet_floor, :sausage, :ladder, :luggage, :nothing]
  :concourse   => [:sausage, :wet_floor, :cart, :pigeon]
  :fork        => [:usual_way, :usual_way, :cart, :luggage, :wet_floor]
  :stairs      => [:barrier, :barrier, :wet_floor, :ladder, :nothing]
  :platform    => [:cart, :pigeon, :sausage, :luggage, :ladder]
  :train       => [:drop, :drop, :drop, :luggage, :nothing]
}

table backgrounds(place: Place) -> List<Sound> {
  :forecourt   => [:wheels, :wings, :drill]
  :ticket_hall => [:frying, :bucket, :wheels, :drill]
  :concourse   => [:frying, :bucket, :wings]
  :fork        => [:wheels, :bucket]
  :stairs      => [:drill, :bucket, :wings]
  :platform    => [:wheels, :wings, :frying]
  :train       => [:engine]
}

table announcements(place: Place) -> List<Announcement?> {
  :forecourt   => [none, none, some(:no_feeding)]
  :ticket_hall => [none, none, some(:unattended), some(:slippery)]
  :concourse   => [none, some(:slippery), some(:no_feeding)]
  :fork        => [some(:moved)]
  :stairs      => [none, none, some(:works)]
  :platform    => [none, some(:vehicles), some(:unattended)]
  :train       => [none, none, some(:short_train)]
}

table signs(place: Place) -> List<Sign> {
  :forecourt   => [:welcome, :no_dogs]
  :ticket_hall => [:look_out]
  :concourse   => [:offer]
  :fork        => [:departures]
  :stairs      => [:carry_dogs]
  :platform    => [:no_dogs, :welcome]
  :train       => [:stand_back]
}

fn pick<T: Copy>(edit rng: random.Rng, choices: [T]) -> T { choices[rng.below(choices.size)] }

// The sounds are dealt apart from the truth, so they help her only by luck.
fn deal_scene(edit rng: random.Rng, place: Place) -> Setup {
  Setup {
    place,
    truth: pick(edit rng, truths(place)),
    background: pick(edit rng, backgrounds(place)),
    sign: pick(edit rng, signs(place)),
    announcement: pick(edit rng, announcements(place)),
  }
}

// A good morning has a sausage, four or five dangers, and nothing twice.
fn is_good(setups: [Setup]) -> Bool {
  things = setups.map(setup => setup.truth)
  things.has(:sausage)
    and 4 <= things.count(thing => thing.is_danger()) <= 5
    and Set.of(things).size == things.size
}

pub fn deal(morning: Morning) -> List<Setup> {
  claim result.size == Place.all.size

  if morning == 1 { return first_morning }
  var rng = random.new(morning)
  loop {
    var setups = List<Setup>()
    for place in Place.all { setups.push(deal_scene(edit rng, place)) }
    if is_good(setups) { return setups }
  }
}

// The station as they find it. Yesterday's works are those of yesterday's own number, so none of
// them lasts for a third day.
pub fn deal_day(morning: Morning, day: Day) -> List<Setup> {
  claim result.size == Place.all.size

  var setups = deal(morning)
  if day == :monday { return setups }
  for index, yesterday in deal(preceding(morning)) {
    if yesterday.truth is :barrier | :ladder and setups[index].truth != :sausage {
      setups[index].truth = yesterday.truth
    }
  }

  setups
}
