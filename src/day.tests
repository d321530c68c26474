import ./samples { day_of }

test "a thing is wherever its last scene left it" {
  day = day_of([
    :drop(:baker, :first_key, :cart),
    :search(:baker),
    :find(:cart, :first_key, :sweep),
    :trade(:sweep, :first_key, :potter, :first_fan),
  ])

  names = day.moments.map(moment => "{moment.place(:first_key).name()}")
  expect names.join(" ") == "baker cart cart sweep potter"
  expect day.latest().thing_at(:held(:sweep)) == :first_fan
  expect day.latest().thing_at(:resting(:cart)) is none
}

test "a scene that couldn't happen is refused" {
  var day = day_of([])
  scene: Scene = each(
    :give(:sweep, :first_key, :farmer),  // The sweep doesn't have it.
    :carry(:held(:fisher), :first_key),  // The fisher has the other key.
    :find(:cart, :first_key, :sweep),  // Nobody dropped it there.
    :give(:baker, :first_key, :potter),  // The potter's hands are full.
    :trade(:baker, :first_key, :sweep, :first_fan),  // The sweep has no fan.
    :stroll(:baker),  // The baker's key would vanish from the picture.
  )

  expect not day.add(scene)
  expect day.scenes.is_empty() and day.moments.size == 1
}

test "two things can't start in one place" {
  expect Day.new(Whereabouts { places: List.filled(8, Place.held(:baker)) }) is none
}
