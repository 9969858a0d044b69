// What the rules take for granted about the stories.
import ../rules/rider { Rider }
import ../rules/scene { Need }
import ../rules/weather { Weather }

test "a rider with nothing at all has two options in every scene, so every choice makes a rider" {
  for scene in scenes {
    expect scene.options.count(option => option.needs.is_met(Rider {})) >= 2
  }
}

test "every choice has a name of its own" {
  deeds = scenes.flat_map(scene => scene.options.map(option => option.deed))
  expect Set.of(deeds).size == deeds.size
}

test "an option takes away only what the rider is sure to have" {
  for scene in scenes {
    for option in scene.options {
      for effect in option.effects {
        needed: Need = match effect {
          :lose(thing) => :thing(thing)
          :leave(friend) => :companion(friend)
          else => continue
        }

        expect option.needs == needed or scene.cue == :sequel(needed)
      }
    }
  }
}

test "every kind of bad weather has one scene" {
  for weather in Weather.all {
    expected = if weather == :clear { 0 } else { 1 }
    expect scenes.count(scene => scene.cue == :weather(weather)) == expected
  }
}
