// What the rules take for granted about the stories.
import ../rules/kit { Thing }
import ../rules/rider { Rider, outset }
import ../rules/scene { Need }
import ../rules/weather { Weather }

test "a rider with nothing at all has two options in every scene, so every choice makes a rider" {
  for scene in scenes {
    expect scene.options.count(option => option.needs.is_met(Rider {})) >= 2
  }
}

test "every choice has a name of its own" {
  deeds = scenes.flat_map(scene => scene.options.map(option => option.deed))
  expect Set.of(deeds).size == deeds.size
}

test "an option takes away only what the rider is sure to have" {
  for scene in scenes {
    for option in scene.options {
      for effect in option.effects {
        needed: Need = match effect {
          :lose(thing) => :thing(thing)
          :leave(friend) => :companion(friend)
          else => continue
        }

        expect option.needs == needed or scene.cue == :sequel(needed)
      }
    }
  }
}

test "every kind of bad weather has one scene" {
  for weather in Weather.all {
    expected = if weather == :clear { 0 } else { 1 }
    expect scenes.count(scene => scene.cue == :weather(weather)) == expected
  }
}

test "every thing can be come by, and is good for something" {
  options = scenes.flat_map(scene => scene.options)
  for thing in Thing.all {
    expect outset.things.has(thing) or options.any(option => option.effects.has(:gain(thing)))
    expect options.any(option => option.needs == :thing(thing))
      or scenes.any(scene => scene.cue == :sequel(:thing(thing)))
      or Weather.all.any(weather => weather.shelter == thing)
  }
}

test "no scene has more options than there are number keys for" {
  expect scenes.all(scene => scene.options.size <= 4)
}
