// The places on the way to the train, what may lie in them, and the sounds that they make.

// An obstacle can be walked round, traffic has to be waited for, and a blockage needs another
// route.
pub type Nature = clear | temptation | obstacle | traffic | blockage

pub table Thing | nature: Nature | tell: Sound {
  nothing       | :clear         | :steady_feet
  usual_way     | :temptation    | :whine
  sausage       | :temptation    | :lip_smack
  pigeon        | :temptation    | :cooing
  wet_floor     | :obstacle      | :squeaking
  luggage       | :obstacle      | :tutting
  ladder        | :obstacle      | :creak
  cart          | :traffic       | :motor
  barrier       | :blockage      | :feet_turning
  drop          | :blockage      | :no_echo
}

pub fn Thing.is_danger(self) -> Bool { @nature is :obstacle | :traffic | :blockage }

// The first six fill a place, whatever is in it. The rest are faint, and each is some thing's
// `tell`, which she hears only if the dog stands still. Frying counts as a sound, though it's
// mostly a smell.
pub type Sound =
  | wheels
  | frying
  | bucket
  | drill
  | wings
  | engine
  | steady_feet
  | whine
  | lip_smack
  | cooing
  | squeaking
  | tutting
  | creak
  | motor
  | feet_turning
  | no_echo

// The places are in the order that the pair comes to them.
pub table Place | title: Str        | noun: Str     | detour_seconds: Int {
  forecourt     | "The forecourt"   | "forecourt"   | 120
  ticket_hall   | "The ticket hall" | "ticket hall" | 120
  concourse     | "The concourse"   | "concourse"   | 120
  fork          | "The fork"        | "fork"        | 120
  stairs        | "The stairs"      | "stairs"      | 120
  platform      | "The platform"    | "platform"    | 120
  train         | "The train"       | "train"       | 45
}

expect Place.all.all(place => place.title == "The {place.noun}")

// How often she has known a thing to turn up in a place, from 0 for never to 5 for most days.
pub table familiarity(place: Place, thing: Thing) -> Int {
  :forecourt   | :nothing                       => 4
  :forecourt   | :pigeon                        => 3
  :forecourt   | :luggage or :ladder            => 2
  :forecourt   | :barrier                       => 1
  :ticket_hall | :nothing                       => 4
  :ticket_hall | :sausage                       => 3
  :ticket_hall | :wet_floor or :luggage         => 2
  :ticket_hall | :ladder or :barrier            => 1
  :concourse   | :sausage                       => 4
  :concourse   | :nothing                       => 3
  :concourse   | :pigeon or :wet_floor or :cart => 2
  :fork        | :usual_way                     => 5
  :fork        | :nothing or :luggage or :cart  => 2
  :fork        | :wet_floor                     => 1
  :stairs      | :usual_way                     => 5
  :stairs      | :nothing                       => 4
  :stairs      | :barrier or :wet_floor         => 2
  :stairs      | :ladder                        => 1
  :platform    | :nothing                       => 4
  :platform    | :pigeon or :cart or :luggage   => 3
  :platform    | :sausage or :ladder            => 2
  :train       | :nothing                       => 5
  :train       | :luggage                       => 2
  :train       | :drop                          => 1
  _            | _                              => 0
}

pub fn Place.may_hold(self, thing: Thing) -> Bool { familiarity(self, thing) > 0 }

// Wherever she is, she can think of a good reason for a refusal, and of a bad one.
claim every place: Place { place.may_hold(:nothing) }

claim every place: Place {
  any thing: Thing { place.may_hold(thing) and thing.nature == :obstacle }
}

claim every place: Place { place.may_hold(:drop) == (place == :train) }

// How strongly a sound puts her in mind of a thing.
pub fn Sound.suggests(self, thing: Thing) -> Int {
  if thing.tell == self { 4 } else { association(self, thing) }
}

table association(sound: Sound, thing: Thing) -> Int {
  :wheels | :luggage or :cart => 2
  :frying | :sausage          => 3
  :frying | :pigeon           => 1
  :bucket | :wet_floor        => 3
  :bucket | :ladder           => 2
  :drill  | :barrier          => 3
  :drill  | :ladder           => 2
  :wings  | :pigeon           => 3
  :engine | :nothing          => 3
  _       | _                 => 0
}

// A thing's own sound puts her more in mind of that thing than of any other.
claim every thing: Thing, other: Thing {
  other == thing or thing.tell.suggests(thing) > thing.tell.suggests(other)
}
