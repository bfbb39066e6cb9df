// Five journeys, with what she keeps carried from each to the next.
import ./beats { Move }
import ./dawn { Dawn }
import ./journey { Journey }
import ./morning { Morning }

// `number` is today's morning.
pub type Week {
  pub readonly number: Morning,
  pub readonly past: List<Journey>,
  pub readonly today: Journey,
}
  claim Int(@today.day()) == @past.size
  claim every journey in @past { journey.has_boarded }
  // She brings nothing to a Monday, and to any other day just what she kept from the one before.
  claim if @past.last() is some(yesterday) {
    some(@today.dawn()) == yesterday.next_dawn()
  } else {
    @today.dawn() == Dawn {}
  }

pub fn Week.new(monday: Morning) -> Week {
  claim result.number == monday and result.past.is_empty()

  Week { number: monday, past: [], today: Journey(monday) }
}

pub fn Week.days(self) -> List<Journey> { @past + [@today] }

pub fn Week.has_moved(self) -> Bool { @days().any(journey => journey.has_moved()) }

pub fn Week.play(edit self, move: Move) { @today.play(move) }
pub fn Week.walk_on(edit self) { @today.walk_on() }

// Goes on to the next day. It does nothing until they've boarded, or on a Friday.
pub fn Week.sleep(edit self) {
  claim if (old @today).has_boarded and (old @today).day() != :friday {
    @past == old @past + [old @today] and @number == morning.following(old @number)
  } else {
    self == old self
  }

  if not @today.has_boarded { return }
  dawn = @today.next_dawn() else return
  @number = morning.following(@number)
  @past.push(replace(edit @today, Journey(@number, dawn)))
}

pub fn Week.is_over(self) -> Bool { @today.has_boarded and @today.day() == :friday }

pub fn Week.has_won_the_job(self) -> Bool {
  claim result
    == (@past.size == 4
      and @today.has_boarded
      and every journey in @days() { journey.train().arrives <= 60 * 60 })

  @is_over() and @days().all(journey => journey.train().is_in_time())
}
