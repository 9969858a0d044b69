import ./life { Entry }
import ./rider { Rider }

// A life that has slept through some beats, and ended them as `rider`.
fn idle(beats: Int, rider: Rider) -> Life {
  Life { history: List.filled(beats, Entry { weather: :clear, event: :slept, after: rider }) }
}

test "the deck has a card for every stop" { expect deck(1).size >= 2 * calendar.days }

test "a morning of bad weather brings that weather's scene" (seed: u32) {
  for day, weather in forecast(seed) {
    cue = book.scenes[next_scene(seed, idle(day * 4, Rider {}))].cue
    expect cue == if weather == :clear { :chance } else { :weather(weather) }
  }
}

test "Ada is met only by a rider who has her letter" {
  var meetings = 0
  for seed in 0..u32(20) {
    expect book.scenes[next_scene(seed, idle(9, Rider {}))].cue == :chance
    title = book.scenes[next_scene(seed, idle(9, Rider { things: [:letter] }))].title
    if title == "Ada Voss keeps bees" { meetings += 1 }
  }

  expect meetings >= 10
}

test "a rider's instinct is always an option that they can take" (
  seed: u32,
  who: u8,
  rider: Rider,
) {
  for index, scene in book.scenes {
    expect scene.allows(instinct(seed, who, idle(1, rider), index), rider)
  }
}

test "most riders go on in the temper of their last choice, but not all" {
  // Ada's scene has an option of each temper, and none of them needs anything.
  ada = book.scenes.find_where(scene => scene.title == "Ada Voss keeps bees") else panic("no Ada")
  (first, last) = each((1, 0), (2, 1), (0, 2))
  life = Life {
    history: [first, last].map(option => Entry {
      weather: :clear,
      event: :chose(Choice { scene: ada, option }),
      after: Rider {},
    }),
  }

  taken = List.filled_by(100, who => instinct(30, who, life, ada))
  expect 60 < taken.count(option => option == last) < 100
}
