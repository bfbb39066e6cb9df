// The journey as Dobson tells it. He's given a Glimpse, which has no notice's words in it.
import ../rules/beats { Beat, Order, has_event }
import ../rules/mind
import ../rules/scene { Glimpse, Scene, Setup }
import ../rules/station { Thing }
import ./dog_lines

// His passages for a scene: one on arriving, and one for each beat.
pub fn tell(glimpse: Glimpse) -> List<Text> {
  claim never panics

  var passages: List<Text> = [arrival(glimpse)]
  for index in 0..glimpse.beats.size { passages.push(account(glimpse, index)) }
  passages
}

// Change what the sign says, and what the announcement says. So long as she gives him the same
// orders, he tells the same story, word for word.
pub proof fn words_mean_nothing_to_him(one: Scene, other: Scene) {
  require one.setup
    == Setup { ..other.setup, sign: one.setup.sign, announcement: one.setup.announcement }
  require (one.setup.announcement is none) == (other.setup.announcement is none)
  require one.beats == other.beats and one.dawn.day == other.dawn.day
  claim if one.glimpse() returns first and other.glimpse() returns second {
    if first.order == second.order { first == second and tell(first) == tell(second) }
  }
}

fn arrival(glimpse: Glimpse) -> Text {
  noise = if glimpse.has_announcement { " {dog_lines.announcement(glimpse.place)}" } else { "" }
  "{dog_lines.setting(glimpse.place, glimpse.day)}{noise} {dog_lines.sight(glimpse.truth, glimpse.day)}"
}

fn account(glimpse: Glimpse, index: Size) -> Text {
  beat = glimpse.beats[index]
  truth = glimpse.truth
  next_order = glimpse.beats.get(index + 1)?.order else glimpse.order
  earlier = glimpse.beats[..index]
  has_shown_her = has_event(earlier, :shown) or has_event(earlier, :dead_end)
  match beat.event {
    :listened | :balked if has_shown_her =>
      "{protest(glimpse, index)} She knows as much as I do, so I'm not sure why."
    :listened | :balked => "{protest(glimpse, index)} {reaction(truth, next_order)}"
    :shown => dog_lines.showing(truth)
    :dead_end =>
      "I hunt along it for a way round, knowing that there isn't one, until she finds that out too."
    :waited_in_vain => "We wait. I don't know what for. I wait very well."
    :walked_on | :blundered => dog_lines.straight_on(truth)
    :went_round => dog_lines.way_round(truth)
    :indulged => dog_lines.indulgence(truth)
    :let_pass =>
      "I hold her still, and the little truck slides by, right through where we would have been."
    :turned_back => dog_lines.retreat(truth)
    :used_cane =>
      "She lets go of the handle and unfolds the Stick. I hate the Stick. It has no opinions."
  }
}

fn protest(glimpse: Glimpse, index: Size) -> Text {
  earlier = glimpse.beats[..index].count(beat => beat.event.is_standstill())
  move = glimpse.beats[index].move
  if earlier == 0 {
    dog_lines.objection(glimpse.truth, move)
  } else {
    dog_lines.insistence(move, earlier > 1)
  }
}

// What he thinks of her new plan.
fn reaction(truth: Thing, order: Order) -> Str {
  match order {
    :forward if truth.is_danger() =>
      "She uses the firm voice. She hasn't understood, and it is still there."
    :forward => "She uses the firm voice. It's uncanny, what she can tell through a handle."
    :show_me if truth.is_danger() => "Her grip goes soft. She's asking! I could take her up to it."
    :show_me => "Her grip goes soft. She wants to be shown. This is awkward."
    _ if not truth.is_danger() => "She believes me. Oh dear. She believes me."
    _ if order == mind.remedy(truth.nature) =>
      "She's got it, and I never said a word. I would wag, but I'm working."
    _ => "She believes me, which is lovely, but she has hold of the wrong stick."
  }
}

// All that he makes of an order.
pub table as_he_hears(order: Order) -> Str {
  :forward   => "mm mm FORWARD"
  :show_me   => "mm mm SHOW ME"
  :go_round  => "mm mm ROUND"
  :wait      => "mm mm WAIT"
  :turn_back => "mm mm BACK"
}
