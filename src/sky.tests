fn brightness_above(page: Picture, stage: layout.Stage) -> Int {
  page.average(layout.stage_center(stage), 0, 40)?.brightness() else panic("the sky is painted")
}

test "the sky is brightest at midday and darkest at night" {
  var rng = random.new(1)
  page = paint(edit rng)
  expect brightness_above(page, 70) < brightness_above(page, 0) < brightness_above(page, 26)
}
