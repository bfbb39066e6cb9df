// The editions of the rules, and where each one cuts an older save short.
//
// A save holds only steps, so a change to the dealing, or to a rule that they were played by, needs
// a new edition. Add a row to Edition, and the compiler will ask which steps it has changed.
part of progress

table Edition | number: Int {
  // The game as it began. Weeks needed no new edition, since a Monday plays just as a morning did.
  first       | 1
  // A no to a remedy that she's guessing at counts as much as any other no.
  second      | 2
  // She holds back at the edge, where she used to overrule him.
  third       | 3
  // She also holds back once she has gone along with him, or has declined his Veer.
  fourth      | 4
}

const current_rules = Edition.all[Edition.all.size - 1].number

// A new reason to hold back changes her orders, so it needs a new edition, and not one of these.
table edition_that_added(reason: Restraint) -> Edition {
  :at_the_edge                    => :third
  :went_along or :declined_a_veer => :fourth
}

// Whether a step that was saved under those rules, and comes next in this scene, may no longer mean
// the same.
fn has_changed_since(rules: Int, scene: Scene, step: Step) -> Bool {
  Edition.all.any(edition => edition.number > rules and edition.has_changed(scene, step))
}

// The scene has been replayed by today's rules, since the old ones aren't kept. So an edition that
// changes her points has to cut a save no later than the first step that they'd bear on.
fn Edition.has_changed(self, scene: Scene, step: Step) -> Bool {
  match self {
    :first => false
    :second => has_said_no_to_a_guess(scene)
    :third | :fourth => answers_an_old_overruling(self, scene, step)
  }
}

// The steps after such a no answered orders that she may no longer give.
fn has_said_no_to_a_guess(scene: Scene) -> Bool {
  scene.clues().met() is none
    and scene.beats.any(
      beat => beat.is_disobedient() and beat.order is :go_round | :wait | :turn_back
    )
}

// Before this edition she said "Forward" here, where she now asks to be shown. A Stop or a Refuse
// does the same after either order, but a Go or a Veer doesn't.
fn answers_an_old_overruling(edition: Edition, scene: Scene, step: Step) -> Bool {
  step is :move(:go | :veer)
    and not scene.is_over()
    and mind.held_back_by(scene.clues(), scene.record) is some(reason)
    and edition_that_added(reason) == edition
}
