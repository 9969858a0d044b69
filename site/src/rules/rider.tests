test "each kind of difference has its own weight" {
  a = Rider { water: 5, strength: 1, things: [:rope, :rope, :key], scars: [:limp], news: [:ford] }
  b = Rider {
    water: 2,
    strength: 3,
    things: [:rope, :opal],
    companions: [:dog],
    news: [:ford, :sold],
  }

  expect gap(a, b) == Gap { companions: 4, scars: 3, things: 6, news: 1, supplies: 5 }
  expect difference(a, b) == 19
}

test "the difference is the same from either side of the wire" (a: Rider, b: Rider) {
  expect difference(a, b) == difference(b, a)
}

test "the order of a pack makes no difference" {
  expect difference(Rider { things: [:rope, :key] }, Rider { things: [:key, :rope] }) == 0
}

test "a trade moves just one of a pair" {
  var mine = Rider { things: [:watch, :rope, :watch] }, theirs = Rider { things: [:rope] }
  trade(edit mine, edit theirs, :watch, :rope)
  expect mine.things == [:rope, :watch, :rope] and theirs.things == [:watch]
}

test "a trade takes two different things that the riders have" {
  (mine, theirs) = (Rider { things: [:rope, :key] }, Rider { things: [:rope, :opal] })
  expect can_trade(mine, theirs, :key, :opal)
  expect not can_trade(mine, theirs, :rope, :rope)
  expect not can_trade(mine, theirs, :opal, :rope)
  expect not can_trade(mine, theirs, :rope, :key)
}

test "a rider hears the latest piece of news that's new to them, if there is one" {
  var rider = Rider { news: [:ford] }
  rider.hear_from(Rider { news: [:sold, :comet, :ford] })
  expect rider.news == [:ford, :comet]
  rider.hear_from(Rider { news: [:ford] })
  expect rider.news == [:ford, :comet]
}
