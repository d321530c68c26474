// The kiosk's state, and what a visitor can do to it. It knows nothing about the screen.
import random
import ./camera { Camera }
import ./scroll { Scroll }
import ./story

pub type Action = earlier | later | hour_earlier | hour_later | dawn | night | zoom_in | zoom_out

const stages_per_hour = 4

// The scroll is large, and the state is copied for each key, so the copies share it.
pub type Kiosk { pub readonly scroll: Frozen<Scroll>, pub readonly camera: Camera }

pub fn Kiosk.new(seed: Int) -> Kiosk {
  var rng = random.new(seed)
  Kiosk { scroll: Frozen.of(Scroll.new(edit rng)), camera: Camera(0, :town) }
}

pub fn Kiosk.act(edit self, action: Action) {
  match action {
    :earlier => @camera.pan(-@camera.zoom.stride)
    :later => @camera.pan(@camera.zoom.stride)
    :hour_earlier => @camera.pan(-stages_per_hour)
    :hour_later => @camera.pan(stages_per_hour)
    :dawn => @camera.stage = 0
    :night => @camera.stage = story.scene_count - 1
    :zoom_in => @camera.zoom = @camera.zoom.closer
    :zoom_out => @camera.zoom = @camera.zoom.further
  }
}

pub fn Kiosk.glide(edit self) { @camera.glide() }
