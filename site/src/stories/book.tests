// What the rules take for granted about the stories.
import ../rules/kit { Companion, Thing }
import ../rules/rider { Rider, outset }
import ../rules/scene { Need }
import ../rules/weather { Weather }

test "a rider with nothing at all has two options in every scene, so every choice makes a rider" {
  for scene in scenes {
    expect scene.options.count(option => option.needs.is_met(Rider {})) >= 2
  }
}

test "every choice has a name of its own" {
  deeds = scenes.flat_map(scene => scene.options.map(option => option.deed))
  expect Set.of(deeds).size == deeds.size
}

test "an option takes away only what the rider is sure to have" {
  for scene in scenes {
    for option in scene.options {
      for effect in option.effects {
        needed: Need = match effect {
          :lose(thing) => :thing(thing)
          :leave(friend) => :companion(friend)
          else => continue
        }

        expect option.needs == needed or scene.cue == :sequel(needed)
      }
    }
  }
}

test "every kind of bad weather has one scene" {
  for weather in Weather.all {
    expected = if weather == :clear { 0 } else { 1 }
    expect scenes.count(scene => scene.cue == :weather(weather)) == expected
  }
}

test "every thing can be come by, and is good for something" {
  options = scenes.flat_map(scene => scene.options)
  for thing in Thing.all {
    expect outset.things.has(thing) or options.any(option => option.effects.has(:gain(thing)))
    expect options.any(option => option.needs == :thing(thing))
      or scenes.any(scene => scene.cue == :sequel(:thing(thing)))
      or Weather.all.any(weather => weather.shelter == thing)
  }
}

test "no scene has more options than there are number keys for" {
  expect scenes.all(scene => scene.options.size <= 4)
}

test "a scene that's about an animal speaks of a second one just to a rider who has the first" {
  for scene in scenes {
    for friend in Companion.all {
      is_about = scene.sight.name == friend.name
      text = scene.text_for(Rider { companions: [friend] })
      expect if is_about { text.contains(" second ") } else { text == scene.text }
      expect scene.text_for(Rider {}) == scene.text
    }
  }
}

test "every animal that would join a rider who has one is told as a second that didn't stay" {
  for option in scenes.flat_map(scene => scene.options) {
    for effect in option.effects {
      :join(friend) = effect else continue
      story = option.story_for(Rider { companions: [friend] })
      expect story.contains(" second ") and story.ends_with("didn't stay.")
    }
  }
}
