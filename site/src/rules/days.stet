// Monday is the interview, and the rest of the week is her trial at the job.

pub table Day | title: Str {
  monday      | "Monday"
  tuesday     | "Tuesday"
  wednesday   | "Wednesday"
  thursday    | "Thursday"
  friday      | "Friday"
}

pub fn Day.tomorrow(self) -> Day? {
  claim (result is none) == (self == :friday)
  claim if result is some(day) { Int(day) == Int(self) + 1 }

  Day.all.get(Int(self) + 1)
}
