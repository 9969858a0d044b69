test "a week begins clear, and the days after it are all unalike" (seed: u32) {
  week = forecast(seed)
  expect week[0] == :clear and Set.of(week[1..]).size == 6
}

test "another seed brings another week" { expect forecast(1) != forecast(2) }

test "a blanket turns a frost into a night's rest" {
  cold = Rider { water: 3, strength: 3 }
  expect Weather.frost.endured(cold) == Rider { water: 2, strength: 2, scars: [:frostbite] }

  warm = Rider { ..cold, things: [:blanket] }
  expect Weather.frost.endured(warm) == Rider { water: 2, strength: 4, things: [:blanket] }
}

test "rain fills the canteen of a rider that it soaks" {
  expect Weather.rain.endured(Rider { strength: 3 }) == Rider { water: 2, strength: 2 }
}

test "the last of the water is enough, and less than that leaves a mark" {
  expect Weather.clear.endured(Rider { water: 1, strength: 3 }) == Rider { strength: 4 }
  expect Weather.clear.endured(Rider { strength: 3 })
    == Rider { strength: 2, scars: [:cracked_lips] }
  expect Weather.heat.endured(Rider { water: 1, strength: 5 })
    == Rider { strength: 2, scars: [:cracked_lips] }
}

// The water and strength that a day leaves, of three each, and the scars that it gives.
fn toll(weather: Weather, things: [Thing]) -> (Int, Int, List<Scar>) {
  after = weather.endured(Rider { water: 3, strength: 3, things })
  (after.water, after.strength, after.scars)
}

test toll {
  :clear, []         => (2, 4, [])
  :wind, []          => (2, 2, [])
  :wind, [:goggles]  => (2, 4, [])
  :heat, []          => (1, 1, [])
  :heat, [:parasol]  => (1, 4, [])
  :dust, []          => (2, 2, [:cough])
  :dust, [:goggles]  => (2, 4, [])
  :rain, []          => (5, 2, [])
  :rain, [:slicker]  => (5, 4, [])
  :storm, []         => (4, 1, [])
  :storm, [:slicker] => (4, 4, [])
  :frost, []         => (2, 2, [:frostbite])
  :frost, [:blanket] => (2, 4, [])
}
