// What the station says in words. She hears the announcements, and nobody reads the signs: she
// can't see them, and he can't read.
import ./station { Thing }

pub type Announcement = slippery | unattended | works | no_feeding | vehicles | moved | short_train

pub table spoken(announcement: Announcement) -> Str {
  :slippery    => "Owing to the wet weather, floors may be slippery."
  :unattended  => "Please do not leave luggage unattended."
  :works       => "We apologize for disruption during improvement works."
  :no_feeding  => "Customers are asked not to feed the pigeons."
  :vehicles    => "Service vehicles operate in this area."
  :moved       => "All trains to Castle Quay will leave from platform four today."
  :short_train => "This service is formed of four coaches, instead of eight."
}

// How strongly an announcement puts her in mind of a thing.
pub table suggests(announcement: Announcement, thing: Thing) -> Int {
  :slippery    | :wet_floor          => 2
  :unattended  | :luggage            => 1
  :works       | :barrier or :ladder => 2
  :no_feeding  | :pigeon             => 2
  :vehicles    | :cart               => 2
  :moved       | :usual_way          => 2
  :short_train | :drop               => 3
  _            | _                   => 0
}

pub type Sign = welcome | no_dogs | look_out | offer | departures | carry_dogs | stand_back

pub table written(sign: Sign) -> Str {
  :welcome    => "Welcome to Aldmoor Central"
  :no_dogs    => "No dogs, except assistance dogs"
  :look_out   => "Visually impaired? Ask at window 6"
  :offer      => "Second sausage free before 9:30"
  :departures => "Castle Quay: now platform 4"
  :carry_dogs => "Dogs must be carried on the escalator"
  :stand_back => "Stand behind the yellow line"
}
