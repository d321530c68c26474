// The kiosk's state, and what a visitor can do to it. It knows nothing about the screen.
import random { Rng }
import ./camera { Camera }
import ./hunt { Choice, Hunt }
import ./layout { Stage }
import ./question { Question }
import ./scroll { Scroll }
import ./story

pub type Action =
  | earlier
  | later
  | hour_earlier
  | hour_later
  | dawn
  | night
  | zoom_in
  | zoom_out
  | mark
  | choose(Choice)
  | hint
  | back_to_trail
  | next_question

const stages_per_hour = 4

// The scroll is large, and the state is copied for each key, so the copies share it.
pub type Kiosk {
  pub readonly scroll: Frozen<Scroll>,
  pub readonly camera: Camera,
  pub readonly hunt: Hunt,
  pub readonly is_unattended: Bool = false,
  pub readonly action_count: Int = 0,
  unasked: List<Question>,
  rng: Rng,
}
  // A miss is never on record while the camera is at the next handover.
  claim if @hunt.outcome == :not_next { @hunt.next_clue()?.stage != @camera.stage }

// Paints a scroll, and opens on its first question with the whole town in view.
pub fn Kiosk.new(take rng: Rng) -> Kiosk {
  painted = Scroll.new(edit rng)
  var unasked = question.pose_all(painted, edit rng)
  first = unasked.remove(0)
  Kiosk {
    scroll: Frozen.of(painted),
    camera: Camera(first.start, :town),
    hunt: Hunt(first),
    unasked,
    rng,
  }
}

pub fn Kiosk.act(edit self, action: Action) {
  @action_count += 1
  match action {
    :earlier => @camera.pan(-@camera.zoom.stride)
    :later => @camera.pan(@camera.zoom.stride)
    :hour_earlier => @camera.pan(-stages_per_hour)
    :hour_later => @camera.pan(stages_per_hour)
    :dawn => @camera.stage = 0
    :night => @camera.stage = story.scene_count - 1
    :zoom_in => @camera.zoom = @camera.zoom.closer
    :zoom_out => @camera.zoom = @camera.zoom.further
    :mark if @camera.zoom == :close => @hunt.mark(@camera.stage)
    :mark => @look_closely(@camera.stage)
    :choose(choice) => @hunt.choose(choice)
    :hint => @look_closely(@hunt.hint(@camera.stage))
    :back_to_trail => @look_closely(@hunt.last_known_stage())
    :next_question => @ask_next()
  }
}

// The visitor has walked away, so the next one gets a fresh question.
pub fn Kiosk.leave_unattended(edit self) {
  @ask_next()
  @camera = Camera(0, :town)
  @is_unattended = true
}

// A visitor has come, and is taken to the start of the trail.
pub fn Kiosk.wake(edit self) {
  @is_unattended = false
  @look_closely(@hunt.question.start)
}

pub fn Kiosk.is_moving(self) -> Bool { @is_unattended or @camera.is_gliding() }

// Advances the picture by one frame.
pub fn Kiosk.animate(edit self) {
  if @is_unattended { @camera.drift() } else { @camera.glide() }
}

fn Kiosk.look_closely(edit self, stage: Stage) {
  @camera.stage = stage
  @camera.zoom = :close
}

// A scroll and its questions are only ever replaced together.
fn Kiosk.ask_next(edit self) {
  if @unasked.is_empty() {
    self = Kiosk(@rng)
  } else {
    @hunt = Hunt(@unasked.remove(0))
    @look_closely(@hunt.question.start)
  }
}
