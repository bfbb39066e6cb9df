// What a dog can be proud of, at the end of a morning.
import ./beats { has_event }
import ./days { Day }
import ./journey { Journey }
import ./scene { Scene }

pub table Honor | title: Str {
  unhurt        | "Not a scratch"
  in_time       | "There by ten"
  fast_train    | "Time for tea"
  understood    | "Understood"
  sausage       | "The sausage"
}

pub table condition(honor: Honor, day: Day) -> Str {
  :unhurt     | _       => "Lead her into no danger"
  :in_time    | _       => "Catch the 9:20, or better"
  :fast_train | _       => "Catch the 9:15"
  :understood | :monday => "Warn her of every danger, and have her name it"
  :understood | _       => "Warn her of every danger, and have her know its kind"
  :sausage    | _       => "You know what to do"
}

// From Tuesday she needs only the thing's kind, and not its name. Finding it by falling over it, or
// with her cane, isn't understanding him.
fn was_understood(scene: Scene) -> Bool {
  (belief, truth) = (scene.belief(), scene.setup.truth)
  is_right = if scene.dawn.day == :monday { belief == truth } else { belief.nature == truth.nature }
  is_right and not has_event(scene.beats, :blundered) and not has_event(scene.beats, :used_cane)
}

pub fn is_earned(honor: Honor, journey: Journey) -> Bool {
  scenes = journey.scenes()
  match honor {
    :unhurt => not scenes.any(scene => has_event(scene.beats, :blundered))
    :in_time => journey.train().is_in_time()
    :fast_train => journey.train() == :fast
    :understood => scenes.all(scene => not scene.setup.truth.is_danger() or was_understood(scene))
    :sausage =>
      scenes.any(scene => scene.setup.truth == :sausage and has_event(scene.beats, :indulged))
  }
}
