// The trains that she knows by heart. Times are in seconds since nine o'clock.
import ./days { Day }

pub const interview_time = 60 * 60

pub fn start_time(day: Day) -> Int { 30 * Int(day) }

// `arrives` is when a train gets her to the office, with the walk at the far end.
pub table Train | leaves: Int | arrives: Int {
  fast          | 15 * 60     | 45 * 60
  stopping      | 20 * 60     | 58 * 60
  late          | 35 * 60     | 69 * 60
  very_late     | 65 * 60     | 99 * 60
}

pub fn Train.is_in_time(self) -> Bool { @arrives <= interview_time }

claim every train: Train { train.is_in_time() == (train is :fast | :stopping) }

// The first train that she can catch, if she's at its door at that time.
pub fn next_train(time: Int) -> Train {
  claim time <= result.leaves
  claim every train: Train {
    if time <= train.leaves { result.leaves <= train.leaves }
  }

  Train.all.first_where(train => time <= train.leaves)
    else panic("no dog can dawdle past the last train")
}

pub fn clock_text(time: Int) -> Text { "{9 + time / 3600}:{(time / 60 % 60).zero_pad(2)}" }

pub fn span_text(seconds: Int) -> Text {
  if seconds < 60 { return "{seconds} s" }
  if seconds % 60 == 0 { "{seconds / 60} min" } else { "{seconds / 60} min {seconds % 60} s" }
}

expect clock_text(0) == "9:00" and clock_text(15 * 60 - 1) == "9:14" and clock_text(4440) == "10:14"
expect span_text(45) == "45 s" and span_text(120) == "2 min" and span_text(135) == "2 min 15 s"
expect next_train(15 * 60) == :fast and next_train(15 * 60 + 1) == :stopping
