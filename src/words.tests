import random
import ./scroll { Scroll }

test "a caption says who passes what to whom, but not whose it is" {
  var rng = random.new(1)
  people = Cast.new(edit rng)
  key: scene.Thing = each(:first_key, :second_key)
  expect caption(:give(:baker, key, :miller), people)
    == "The baker (winged cap) gives a key to the miller (top hat)."
  expect caption(:trade(:baker, key, :miller, :first_fan), people)
    == "The baker (winged cap) trades a key to the miller for a fan."
  expect caption(:drop(:baker, key, :well), people)
    == "The baker (winged cap) leaves a key at the well."
}

test "every line fits in 80 columns" {
  var rng = random.new(each(0..8))
  painted = Scroll.new(edit rng)
  var lines = painted.day.scenes.map(shown => caption(shown, painted.cast))
  for posed in question.pose_all(painted, edit rng) {
    var search = Hunt(posed)
    lines.extend([ask(posed), advice(search, posed.start)])
    for clue in posed.clues() {
      for stage in [0, clue.stage, clue.stage] {
        search.leave_scene()
        lines.push(advice(search, stage))
        search.mark(stage)
        lines.extend([advice(search, stage), trail_so_far(search)])
      }
    }

    for choice in 0..4 {
      search.choose(choice)
      lines.push(advice(search, posed.start))
    }
  }

  for line in lines { expect line.char_count() <= 80 }
}
