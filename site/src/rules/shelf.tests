import ./plod { one_ride, plod_on }

fn finish(edit shelf: Shelf) {
  log = shelf.ride(shelf.open) else panic("no ride is open")
  for move in plod_on(log).moves[log.moves.size..] { shelf.record(move) }
}

test "a save in the old one-ride format, from before there was any going back, is ride 1" {
  text = `{"logbook":{"seed":30,"moves":[{"choose":1},{"choose":0},"make_camp",{"meet":"talk"}]}}`
  shelf = json.decode<Shelf>(text)
  expect shelf.count() == 1 and shelf.open == 1
  expect shelf.ride(1)
    == Logbook { seed: 30, moves: [:choose(1), :choose(0), :make_camp, :meet(:talk)] }
}

test "going back the same way twice makes two rides, and both are read back" {
  var shelf = one_ride()
  for number in 2..=3 {
    shelf.open = 1
    expect shelf.go_back(13, 1) and shelf.open == number
    finish(edit shelf)
  }

  expect shelf.count() == 3 and shelf.ride(2) == shelf.ride(3) and shelf.first == one_ride().first
  expect json.try_decode<Shelf>(json.encode(shelf)) == shelf
}

test "dropping a ride returns to the one that it came from, which needn't be the one before it" {
  var shelf = one_ride()
  expect shelf.way_back() is none and shelf.go_back(13, 1)
  finish(edit shelf)
  shelf.open = each(1, 2)
  before = copy shelf
  expect shelf.go_back(0, 1) and shelf.way_back() == before.open
  shelf.drop_open()
  expect shelf == before
}

test "a save whose open ride isn't there can't be read" {
  text = each(
    `{"logbook":{"seed":30},"open":2}`,
    `{"logbook":{"seed":30},"open":0}`,
    `{"later":[{"seed":30}]}`,
  )
  expect json.try_decode<Shelf>(text) is none
}
