// A scene is a series of beats. In each, she gives an order, the dog makes a move, and something
// comes of it.
import json { Json }
import ./station { Sound, Thing }

pub type Move = go | stop | veer | refuse
Move is Json

// Her plan, in the words that he has been taught.
pub type Order = forward | show_me | go_round | wait | turn_back

// Both of them can feel which of these happened.
pub table Event  | ends_scene: Bool {
  listened       | false
  balked         | false
  shown          | false
  dead_end       | false
  waited_in_vain | false
  walked_on      | true
  blundered      | true
  went_round     | true
  indulged       | true
  let_pass       | true
  turned_back    | true
  used_cane      | true
}

pub fn Event.is_standstill(self) -> Bool { self is :listened | :balked }

// She has `met` a thing once it has touched her, or been close enough to leave no doubt.
pub type Cue = heard(Sound) | met(Thing)

pub data Beat { order: Order, move: Move, event: Event, cue: Cue? = none }

// Veering when she has asked for a way round is obedience, and so is stopping when she says to
// wait.
pub table is_obedient(order: Order, move: Move) -> Bool {
  _         | :go   => true
  :go_round | :veer => true
  :wait     | :stop => true
  _         | _     => false
}

pub fn Beat.is_disobedient(self) -> Bool {
  // A Refuse is always a no, and so is a Stop or a Veer that she didn't ask for. Nothing else is.
  claim result
    == (@move == :refuse
      or (@move == :stop and @order != :wait)
      or (@move == :veer and @order != :go_round))

  not is_obedient(@order, @move)
}

// These ask about a scene's beats, so that either side can ask them of what it has been given.
pub fn has_event(beats: [Beat], event: Event) -> Bool { beats.any(beat => beat.event == event) }
pub fn has_ended(beats: [Beat]) -> Bool { beats.any(beat => beat.event.ends_scene) }
pub fn has_said_no(beats: [Beat]) -> Bool { beats.any(beat => beat.is_disobedient()) }
