// A scene is something that a rider meets on the trail, with the options that it offers.
import ./effect { Effect }
import ./kit { Companion, News, Thing }
import ./rider { Rider }
import ./weather { Weather }

// What the canvas draws beside the trail.
pub type Sight =
  | calf
  | dog
  | mule
  | goat
  | crow
  | dead_tree
  | ewes
  | colt
  | walker
  | stranger
  | wagon
  | mended_wagon
  | motorcar
  | balloon
  | telephone
  | quiet_telephone
  | windmill
  | turning_windmill
  | shack
  | hives
  | rock
  | flood
  | fire
  | haystack
  | campfire

// What an option leaves of its scene's sight: the same, nothing at all, or another in its place.
pub type Remains = as_found | nothing | sight(Sight)

// The spirit in which an option is chosen. Another rider goes on in the spirit that they parted in.
pub type Temper = kind | bold | wary

pub type Need =
  | nothing
  | thing(Thing)
  | companion(Companion)
  | news(News)
  | water(Int)
  | strength(Int)

pub fn Need.is_met(self, rider: Rider) -> Bool {
  match self {
    :nothing => true
    :thing(thing) => rider.things.has(thing)
    :companion(friend) => rider.companions.has(friend)
    :news(item) => rider.news.has(item)
    :water(amount) => rider.water >= amount
    :strength(amount) => rider.strength >= amount
  }
}

// What would make a story's usual words untrue of a rider.
pub type Twist = has(Companion) | has_spare(Thing) | water_below(Int)

fn Twist.fits(self, rider: Rider) -> Bool {
  match self {
    :has(friend) => rider.companions.has(friend)
    :has_spare(thing) => rider.count(thing) > 1
    :water_below(amount) => rider.water < amount
  }
}

// Other words, for a rider whom the twist fits. They change nothing of what happens.
pub data Retelling { when: Twist, words: Text }

fn told_to(rider: Rider, usual: Str, retelling: Retelling?) -> Text {
  if retelling is some(other) and other.when.fits(rider) { other.words } else { usual }
}

// Nobody has two of an animal, so an option that brings one needs words for a rider who has one.
pub data Option {
  label: Text,

  // The choice's name, which ends the sentence "This is the one who…".
  deed: Text,

  // What the journal says of it, and what the picture then shows.
  story: Text,
  retelling: Retelling? = none,
  leaves: Remains = :as_found,

  // What came of it in the years after, for the choices that had any such thing.
  legacy: Text? = none,
  temper: Temper,
  needs: Need = :nothing,
  effects: List<Effect> = [],
} where effects.all(effect => effect is not :join(friend) or retelling?.when == :has(friend))

pub fn Option.story_for(self, rider: Rider) -> Text { told_to(rider, @story, @retelling) }

// When a scene comes up: on any day, on a morning of some weather, or to a rider who has something.
pub type Cue = chance | weather(Weather) | sequel(Need)

// Two options need nothing, so nobody is ever stuck, and there's always one to decline.
pub data Scene {
  title: Text,
  cue: Cue = :chance,
  sight: Sight,
  text: Text,
  retelling: Retelling? = none,
  options: List<Option>,
} where options.count(option => option.needs == :nothing) >= 2

pub fn Scene.text_for(self, rider: Rider) -> Text { told_to(rider, @text, @retelling) }

// What's drawn beside the trail once this option has been taken.
pub fn Scene.sight_after(self, option: Int) -> Sight? {
  match @options[option].leaves {
    :as_found => some(@sight)
    :nothing => none
    :sight(changed) => some(changed)
  }
}

pub fn Scene.allows(self, option: Int, rider: Rider) -> Bool {
  0 <= option < @options.size and @options[option].needs.is_met(rider)
}
