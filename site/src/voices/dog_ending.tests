import ../rules/beats { Beat }
import ../rules/station { Thing }

test "he smells of sausage only if it was the sausage that he went for" {
  (truth, ate) = each((Thing.sausage, true), (Thing.pigeon, false))
  beat = Beat { order: :show_me, move: :veer, event: :indulged, cue: :met(truth) }
  glimpse = Glimpse {
    place: :concourse,
    truth,
    has_announcement: false,
    beats: [beat],
    order: :forward,
  }

  expect at_interview([glimpse])[2].contains("I smell of sausage") == ate
  expect at_work([glimpse], :tuesday)[1].contains("I smell of sausage") == ate
}
