// What a thing is good for. That depends on who's asking, since nobody has a scene twice.
import ../rules/kit { Thing }
import ../rules/life { Life }
import ./book

// Whether a life has answered the scene that this thing leads to, by any option.
spec fn has_had_scene(life: Life, thing: Thing) -> Bool {
  any entry in life.history {
    entry.event is :chose(choice) and book.scenes.get(choice.scene)?.cue == :sequel(:thing(thing))
  }
}

// The words for a thing, to someone who has lived this life.
pub fn use_of(thing: Thing, life: Life) -> Str {
  // Nobody is promised a scene that their life has already had.
  claim if has_had_scene(life, thing) { not result.contains("ahead") }

  // The letter, the key and the fiddle say which side of you their scene is on, and only they do.
  claim result.contains("ahead")
    == (thing is :letter | :key | :fiddle and not has_had_scene(life, thing))
  claim result.contains("behind you")
    == (thing is :letter | :key | :fiddle and has_had_scene(life, thing))

  words(thing)
}

table words(thing: Thing) -> Str {
  :rope     => "Reaches what an arm can't"
  :pliers   => "Cuts wire, and mends most things"
  :watch    => "Four minutes slow, and worth something"
  :blanket  => "Keeps off a frost"
  :slicker  => "Keeps off rain and storms"
  :goggles  => "Keeps off dust and wind"
  :parasol  => "Keeps off the heat"
  :lantern  => "Can be seen a long way off"
  :spyglass => "Shows trouble while it's still small"
  :salve    => "Good for man or beast"
  :peaches  => "Makes a friend of anyone hungry"
  :dollar   => "Buys what there is to buy"
  :fiddle   => "Someone ahead may want a tune"
  :letter   => "She lives somewhere ahead"
  :key      => "Fits a lock somewhere ahead"
  :stones   => "Would grow, given wet ground"
  :opal     => "Worth a year's wages"
}
