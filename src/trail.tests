import ./samples { day_of }

test "a trail has one thing's handovers, and neither its sightings nor its twin's handovers" {
  today = day_of([
    :carry(:held(:baker), :first_key),
    :drop(:baker, :first_key, :cart),
    :give(:fisher, :second_key, :baker),
    :find(:cart, :first_key, :sweep),
    :trade(:potter, :first_fan, :sweep, :first_key),
  ])

  expect of(today, :first_key) == [
    Handover { stage: 1, from: :held(:baker), to: :resting(:cart) },
    Handover { stage: 3, from: :resting(:cart), to: :held(:sweep) },
    Handover { stage: 4, from: :held(:sweep), to: :held(:potter) },
  ]
  expect of(today, :first_book).is_empty()
}
