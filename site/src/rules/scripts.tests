// Plays written out as text, as in "Veer, Go, Go / Stop". A slash means Walk on, so a day that ends
// with its seventh slash has boarded the train. A list of scripts is a week's days, from Monday.
import ./beats { Move }
import ./morning { Morning }
import ./progress { Progress, Step }
import ./station { Place }
import ./week { Week }

// The days of a good week from morning 1.
pub const good_week: List<Text> = [
  "Veer, Go, Go / Veer, Veer, Go, Go / Go / Go / Refuse, Go / Stop, Go / Refuse, Go /",
  "Go / Go / Stop, Go / Go / Refuse, Refuse, Go / Veer, Go / Refuse, Go /",
  "Veer, Go / Go / Veer, Go, Go / Go / Refuse, Go / Go / Refuse, Go /",
  "Veer, Go / Go / Veer, Go / Stop, Go / Refuse, Go / Veer, Go / Refuse, Go, Go /",
  "Veer, Go / Go / Stop, Go / Go / Veer, Go / Go / Refuse, Go /",
]

pub const obedient_day = "Go / Go / Go / Go / Go / Go / Go /"
pub const sausage_monday = "Veer, Go, Go / Veer, Veer, Go, Go / Veer, Veer / Go / Go / Go / Go /"

// He shows her the luggage and the floor, steals the sausage, and walks her into the barrier.
pub const mixed_morning =
  "Veer, Go, Go / Stop, Go, Go / Veer, Veer / Go / Go / Stop, Go / Refuse, Go, Go /"

// In the week of morning 154, this proves him right about a cart on the platform.
pub const cart_monday = "Go / Go / Go / Go / Go / Refuse, Go / Go /"

// He only goes until he comes to this place, and then plays the script.
pub fn obeying_until(place: Place, script: Str = "") -> Text { "Go / ".repeat(Int(place)) + script }

// A finished week, which today's rules cut short at Monday's train.
pub fn second_edition_week() -> Progress {
  monday = obeying_until(:train, "Stop, Go /")
  save_of([monday, obedient_day, obedient_day, obedient_day, obedient_day], rules: 2)
}

pub fn moves_in(labels: Str) -> List<Move> {
  labels.split(',')
    .list()
    .filter(label => not label.is_blank())
    .map(label => Move.from_name(label.trim().lower_ascii()) else panic("no such move"))
}

pub fn steps_of(days: [Str]) -> List<Step> {
  var steps = List<Step>()
  for index, day in days {
    if index > 0 { steps.push(:tomorrow) }
    for at, labels in day.split('/').list() {
      if at > 0 { steps.push(:walk_on) }
      for move in moves_in(labels) { steps.push(:move(move)) }
    }
  }

  steps
}

// What the page would save of these days, under today's rules unless another edition is given.
pub fn save_of(days: [Str], monday: Morning = 1, rules: Int = Progress(1).rules) -> Progress {
  Progress { morning: monday, steps: steps_of(days), rules }
}

// The week from morning 1 after these days. It fails the test if a step is out of turn.
pub fn scripted(days: [Str]) -> Week {
  var week = Week(1)
  for step in steps_of(days) {
    before = copy week
    match step {
      :move(move) => week.play(move)
      :walk_on => week.walk_on()
      :tomorrow => week.sleep()
    }

    expect week != before
  }

  week
}

test steps_of {
  [""]                 => []
  ["Veer, Go / Stop"]  => [:move(:veer), :move(:go), :walk_on, :move(:stop)]
  ["Go /", "Refuse /"] => [:move(:go), :walk_on, :tomorrow, :move(:refuse), :walk_on]
  ["Go /", ""]         => [:move(:go), :walk_on, :tomorrow]
}
