import ./life { Entry }
import ./rider { Rider }

// A life that has slept through some beats, and ended them as `rider`.
fn idle(beats: Int, rider: Rider) -> Life {
  Life { history: List.filled(beats, Entry { weather: :clear, event: :slept, after: rider }) }
}

test "the deck has a card for every stop" { expect deck(1).size >= 2 * calendar.days }

test "a morning of bad weather brings that weather's scene" (seed: u32) {
  for day, weather in forecast(seed) {
    cue = book.scenes[next_scene(seed, idle(day * 4, Rider {}))].cue
    expect cue == if weather == :clear { :chance } else { :weather(weather) }
  }
}

test "Ada is met only by a rider who has her letter" {
  var meetings = 0
  for seed in 0..u32(20) {
    expect book.scenes[next_scene(seed, idle(9, Rider {}))].cue == :chance
    title = book.scenes[next_scene(seed, idle(9, Rider { things: [:letter] }))].title
    if title == "Ada Voss keeps bees" { meetings += 1 }
  }

  expect meetings >= 10
}

test "a rider's instinct is always an option that they can take" (
  seed: u32,
  who: u8,
  rider: Rider,
) {
  for index, scene in book.scenes {
    expect scene.allows(instinct(seed, who, idle(1, rider), index), rider)
  }
}
