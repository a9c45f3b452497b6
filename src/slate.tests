test "a wipe forgets all that was put before it, and nothing that's put after it" {
  places = [
    Place { at: 0, has_failed: false },
    Place { at: 0, has_failed: true },
    Place { at: 1, has_failed: false },
  ]

  var slate = Slate.new(2)
  slate.put(places[0], 7)
  slate.put(places[1], 2)
  expect places.map(place => slate.get(place)) == [7, 2, 0]

  slate.wipe(limit: 8)
  slate.put(places[1], 1)
  expect places.map(place => slate.get(place)) == [0, 1, 0]
}
