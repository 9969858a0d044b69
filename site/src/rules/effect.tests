test "water and strength stop at empty and at full" {
  after = applied(Rider { water: 5, strength: 1 }, [:water(3), :strength(-2)])
  expect after == Rider { water: 6, strength: 0 }
}

test "the trail gives a rider nothing that they already have" {
  effects: List<Effect> = [:gain(:key), :scar(:limp), :join(:dog), :hear(:ford)]
  after = applied(Rider {}, effects + effects)
  expect after == Rider { things: [:key], scars: [:limp], companions: [:dog], news: [:ford] }
}

test "a loss takes one thing of a pair, or one companion, and leaves the rest" {
  before = Rider { things: [:rope, :key, :rope], companions: [:mule, :dog, :goat, :crow] }
  expect applied(before, [:lose(:rope), :lose(:opal), :leave(:dog)])
    == Rider { things: [:key, :rope], companions: [:mule, :goat, :crow] }
}

test "the changes are what really happened" {
  before = Rider { water: 5, strength: 6, things: [:rope], scars: [:limp], companions: [:mule] }
  after = applied(before, [
    :water(3), :strength(1), :scar(:limp), :scar(:burn), :lose(:rope), :gain(:key),
    :leave(:mule), :join(:dog), :hear(:ford),
  ])

  expect changes(before, after) == [
    :join(:dog), :leave(:mule), :gain(:key), :lose(:rope), :scar(:burn), :water(1), :hear(:ford),
  ]
  expect changes(after, after).is_empty()
}
