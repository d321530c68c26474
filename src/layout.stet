// Where things are on the scroll, in the pixels of the closest view. The street is a row of stages,
// one for each scene, and each stage is a quarter of an hour later than the one on its left.
import ./story
import ./tableau

pub type Stage = Int where 0 <= it < story.scene_count

pub const last_stage = story.scene_count - 1

// An hour at which the stretch on show may end, if the staff keep the rest of the scroll rolled up.
pub type LastHour = Int where 17 <= it <= 22

pub const stage_width = 72
pub const width = story.scene_count * stage_width
pub const height = 204

pub const street_top = 101
pub const tableau_top = 103
pub const quay_top = 150
pub const river_top = 158

// Scenes have plain paving all round them, clear of the curb that's the street's first row.
claim street_top + 1 < tableau_top and tableau_top + tableau.height < quay_top

const dawn_minute = 5 * 60
const minutes_per_stage = 15

pub fn stage_center(stage: Stage) -> Int { stage * stage_width + stage_width / 2 }

// How wide the street is from dawn to the end of a stage.
pub fn width_through(last: Stage) -> Int {
  // The column just before this is on that stage, and the column at it is on the next.
  claim (result - 1) / stage_width == last and result / stage_width == last + 1

  (last + 1) * stage_width
}

// Nothing is rolled up if the stretch on show ends at this stage.
pub fn is_whole_scroll(last: Stage) -> Bool {
  claim result == (last + 1 == story.scene_count)

  last == last_stage
}

pub fn tableau_left(stage: Stage) -> Int { stage_center(stage) - tableau.width / 2 }

// The time of day at a column of the scroll, in minutes after midnight.
pub fn minute_at(x: Int) -> Int { dawn_minute + x * minutes_per_stage / stage_width }

pub fn stage_minute(stage: Stage) -> Int { minute_at(stage * stage_width) }

pub fn stage_at(hour: LastHour) -> Stage {
  claim stage_minute(result) == 60 * hour

  (60 * hour - dawn_minute) / minutes_per_stage
}

pub fn clock(stage: Stage) -> Text {
  minute = stage_minute(stage)
  "{minute / 60}:{(minute % 60).zero_pad(2)}"
}

pub proof fn further_right_is_later(left: Stage, right: Stage) {
  require left < right
  claim 5 * 60 <= stage_minute(left) < stage_minute(right) < 23 * 60
}

expect clock(0) == "5:00" and clock(29) == "12:15" and clock(71) == "22:45"
