import ./wander { wander }

test "any week can be ridden to its end, and saved, and read back" (seed: u32, picks: [u8; 28]) {
  log = wander(seed, picks)
  expect log.replay().hour() is none
  expect json.try_decode<Logbook>(json.encode(log)) == log
}

test "nobody meets a scene twice in a week" (seed: u32, picks: [u8; 28]) {
  for life in wander(seed, picks).replay().lives {
    expect Set.of(life.choices().map(choice => choice.scene)).size == 14
  }
}

test "a move that can't be made is passed over" {
  damaged = Logbook { seed: 30, moves: [:make_camp, :choose(9), :choose(1), :meet(:swap)] }
  expect damaged.replay().lives == Logbook { seed: 30, moves: [:choose(1)] }.replay().lives
}
