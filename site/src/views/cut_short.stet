// The notice that an older save has lost its later steps.
import ../rules/progress { Reach }

pub view CutShort(reach: Reach) {
  live spot = reach.place?.noun else "ending"

  <p class="notice alert" role="status">
    "The rules have changed, so this week goes on from here. "
    "It had reached {reach.day.title}'s {@spot}."
  </p>
}
