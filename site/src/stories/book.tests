// What the rules take for granted about the stories.
import ../rules/kit { Companion, Thing }
import ../rules/rider { Rider, outset }
import ../rules/scene { Need }
import ../rules/weather { Weather }

test "a rider with nothing at all has two options in every scene, so every choice makes a rider" {
  for scene in scenes {
    expect scene.options.count(option => option.needs.is_met(Rider {})) >= 2
  }
}

test "every choice has a name of its own" {
  deeds = scenes.flat_map(scene => scene.options.map(option => option.deed))
  expect Set.of(deeds).size == deeds.size
}

test "an option takes away only what the rider is sure to have" {
  for scene in scenes {
    for option in scene.options {
      for effect in option.effects {
        needed: Need = match effect {
          :lose(thing) => :thing(thing)
          :leave(friend) => :companion(friend)
          else => continue
        }

        expect option.needs == needed or scene.cue == :sequel(needed)
      }
    }
  }
}

test "every kind of bad weather has one scene" {
  for weather in Weather.all {
    expected = if weather == :clear { 0 } else { 1 }
    expect scenes.count(scene => scene.cue == :weather(weather)) == expected
  }
}

test "every thing can be come by, and is good for something" {
  options = scenes.flat_map(scene => scene.options)
  for thing in Thing.all {
    expect outset.things.has(thing) or options.any(option => option.effects.has(:gain(thing)))
    expect options.any(option => option.needs == :thing(thing))
      or scenes.any(scene => scene.cue == :sequel(:thing(thing)))
      or Weather.all.any(weather => weather.shelter == thing)
  }
}

test "no scene has more options than there are number keys for" {
  expect scenes.all(scene => scene.options.size <= 4)
}

test "a scene that's about an animal speaks of a second one just to a rider who has the first" {
  for scene in scenes {
    for friend in Companion.all {
      is_about = scene.sight.name == friend.name
      text = scene.text_for(Rider { companions: [friend] })
      expect if is_about { text.contains(" second ") } else { text == scene.text }
      expect scene.text_for(Rider {}) == scene.text
    }
  }
}

test "every animal that would join a rider who has one is told as a second that didn't stay" {
  for option in scenes.flat_map(scene => scene.options) {
    for effect in option.effects {
      :join(friend) = effect else continue
      story = option.story_for(Rider { companions: [friend] })
      expect story.contains(" second ") and story.ends_with("didn't stay.")
    }
  }
}

// What a scene's options do to its picture, in their order: each keeps it, changes it or empties
// it. Every scene has to be here, so a new one's entries get read against what's drawn.
table pictured(title: Str) -> Str {
  "A calf in the wire"           => "empty empty empty"
  "A yellow dog"                 => "empty empty empty"
  "A mule with no one"           => "empty empty empty"
  "A goat down a well"           => "keep keep keep"
  "A crow that talks"            => "change keep keep"
  "Somebody's ewes"              => "empty empty empty"
  "A colt and a snake"           => "empty empty empty empty"
  "A postman on foot"            => "keep keep keep keep"
  "A wagon with three wheels"    => "change change keep"
  "A motorcar, boiling"          => "keep keep keep"
  "A balloon on the wire"        => "empty keep keep"
  "The inspector"                => "empty keep keep empty"
  "A peddler in the sand"        => "keep keep keep"
  "The fence is ringing"         => "change change keep"
  "Fire in the grass"            => "change keep keep"
  "The windmill has stopped"     => "keep change keep"
  "A wall of dust"               => "keep keep keep"
  "The wash is running"          => "keep keep keep"
  "The wire is humming"          => "keep keep keep"
  "A man, nearly frozen"         => "keep keep keep"
  "Ada Voss keeps bees"          => "keep keep keep"
  "Line shack number nine"       => "keep keep keep"
  "A wedding with no music"      => "keep keep keep"
  "A patch of wet ground"        => "keep keep keep"
  "Word of your opal has spread" => "keep keep keep keep"
  "Walter"                       => "keep keep keep"
  "Twins, and no milk"           => "keep keep keep keep"
  "Someone knows your dog"       => "keep keep keep"
  else                           => "not yet read against its picture"
}

test "every option in the book leaves the picture that it should" {
  for scene in scenes {
    left = List.filled_by(scene.options.size, option => match scene.sight_after(option) {
      none => "empty"
      some(sight) => if sight == scene.sight { "keep" } else { "change" }
    })

    expect (scene.title, left.join(" ")) == (scene.title, pictured(scene.title))
  }
}
