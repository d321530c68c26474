// A finished scroll: a day, its people, and the picture of them that visitors see.
import random { Rng }
import ./cast { Cast }
import ./day { Day }
import ./layout { Stage }
import ./picture { Picture }
import ./story
import ./tableau
import ./town

pub type Scroll { pub readonly cast: Cast, pub readonly day: Day, pub readonly picture: Picture }
  claim story.is_full_day(@day) and story.everyone_recurs(@day)
  claim story.owners_lose_only_one(@day) and story.neighbors_differ(@day)
  // Every scene of the day is in the picture, on its own stage, with nothing in front of it.
  claim every stage in 0..story.scene_count {
    is_on_stage(@picture, tableau.draw(@day.scenes[stage], @cast), stage)
  }

pub spec fn is_on_stage(page: Picture, drawn: Picture, stage: Stage) -> Bool {
  page.shows(drawn, layout.tableau_left(stage), layout.tableau_top)
}

pub fn Scroll.new(edit rng: Rng) -> Scroll {
  (people, today) = (Cast.new(edit rng), story.make_up(edit rng))

  // The scenes are painted last, so the town can't hide them.
  var page = town.paint(edit rng)
  fill_stages(edit page, today.scenes.map(shown => tableau.draw(shown, people)))
  Scroll { cast: people, day: today, picture: page }
}

// Stages don't overlap, so no scene hides another.
fn fill_stages(edit page: Picture, scenes: [Picture]) {
  require page.width == layout.width and page.height == layout.height
  require scenes.size == story.scene_count
  require every drawn in scenes {
    drawn.width == tableau.width and drawn.height == tableau.height
  }

  claim every stage in 0..story.scene_count { is_on_stage(page, scenes[stage], stage) }

  for stage, drawn in scenes {
    page.stamp(drawn, layout.tableau_left(stage), layout.tableau_top)
  }
}
