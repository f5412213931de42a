// Chooses the sample: the one scene of a session that's shown when there's no transcript.
import ./pair { Pair }
import ./session { Scene, Setup, Stage }

// Runs a session, and then shows the first reading that the old machine froze in the middle of.
// Failing that, it shows the last that it froze in at all, and failing that, the last scene.
pub fn run(setup: Setup, show: fn(Scene)) -> Pair<Stage> {
  var last_frozen: Scene? = none, last_other: Scene? = none
  outcome = session.run(setup, scene => {
    if freezes_in_reading(scene) { last_frozen = scene } else { last_other = scene }
    if freezes_mid_prophecy(scene) { :no_more } else { :more }
  })

  if (last_frozen else last_other) is some(scene) { show(scene) }
  outcome
}

// Whether the old machine froze at any point of a reading.
fn freezes_in_reading(scene: Scene) -> Bool {
  scene.stage is :reading(_) and scene.events.any(event => event is :pause(:searched, _))
}

// Whether the old machine froze in a reading, after the teller had begun to speak.
fn freezes_mid_prophecy(scene: Scene) -> Bool {
  first_line = scene.events.find_where(event => event is :line(_)) else return false
  scene.stage is :reading(_)
    and scene.events[first_line..].any(event => event is :pause(:searched, _))
}
