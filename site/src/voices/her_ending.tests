import ../rules/beats { Move }
import ../rules/journey { Journey }
import ../rules/morning { Morning }
import ../rules/players
import ../rules/scene { Scene }
import ../rules/scripts { good_week, obedient_day, scripted }

fn interview_after(journey: Journey) -> List<Text> {
  at_interview(journey.her_side(), journey.record(), journey.train())
}

test "she answers with the last time that he proved right" {
  passages = interview_after(players.finished(1, players.honest))
  expect passages[0].starts_with(
    "We catch the 9:15, and I'm at reception at 9:45, with time for tea"
  )

  // She took the drop on trust, so the cart is the last thing that she's sure of.
  expect passages[2].starts_with(
    "“This morning, at the platform. I had a plan, and he knew about a service cart."
  )
}

test "she has no example from a dog who never said no" {
  passages = interview_after(players.finished(1, players.obedient))
  expect passages[0].contains("10:09") and passages[0].contains("shaken")
  expect passages[2].starts_with("“I wish that he would.")
}

test "the bond follows his record" {
  disobeyed = players.finished(1, players.honest).her_side()
  expect bond(disobeyed, Record { justified: 3 }) == :fluent
  expect bond(disobeyed, Record { justified: 2 }) == :learning
  expect bond(disobeyed, Record { justified: 3, false_alarms: 2 }) == :haggling
  expect bond(disobeyed, Record { justified: 1, false_alarms: 1 }) == :doubted
  expect bond(disobeyed, Record {}) == :on_faith
}

// Her first order is always "Forward", so his first move tells whether he said no in a scene.
fn has_too_few_noes(scenes: [Scene]) -> Bool {
  noes = scenes.count(scene => scene.beats[0].move != :go)
  falls = scenes.count(scene => scene.beats[0].move == :go and scene.setup.truth.is_danger())
  1 <= noes < falls
}

// He makes these moves in the chosen scenes, and only goes in the others.
test "she says that he had too few noes just when he did, on Monday and on Friday" (
  monday: Morning,
  chosen: [u8],
  moves: [Move],
) {
  week = players.finished_week(monday, scene => {
    is_chosen = chosen.any(it => it % 35 == 7 * Int(scene.dawn.day) + Int(scene.setup.place))
    if is_chosen { moves.get(scene.beats.size) else Move.refuse } else { Move.go }
  })

  interview = week.past[0]
  too_few_on_monday = has_too_few_noes(interview.scenes())
  expect (bond(interview.her_side(), interview.record()).title == "Too few noes")
    == too_few_on_monday
  expect interview_after(interview)[2].contains("I needed his no much more often")
    == too_few_on_monday

  too_few_all_week = has_too_few_noes(week.days().flat_map(day => day.scenes()))
  her_week = week.days().flat_map(day => day.her_side())
  expect (bond_of_week(her_week).title == "Too few noes") == too_few_all_week
  expect on_friday(her_week, false)[1].contains("I needed his no much more often")
    == too_few_all_week
}

fn tuesday_at_work(moves: Str) -> Text {
  tuesday = scripted([good_week[0], moves]).today
  at_work(tuesday.her_side(), tuesday.train(), :tuesday).join(" ")
}

test "at work, she tells of today's train and today's noes" {
  expect tuesday_at_work(good_week[1])
    .ends_with("the one who knew about a service cart on the concourse.")
  expect tuesday_at_work("Veer, Go, Go / Go / Go / Go / Go / Go / Go /")
    .contains("cried wolf this morning")
  expect tuesday_at_work("Go / Go / Go / Go / Go / Veer, Go / Go /").contains("I took his word")
  obeyed = tuesday_at_work(obedient_day)
  expect obeyed.starts_with("We catch the 9:35, and I'm at my desk at 10:09. Nobody mentions it")
  expect obeyed.contains("shaken") and obeyed.contains("didn't say no once")
}
