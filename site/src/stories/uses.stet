// What a thing is good for. That depends on who's asking, since nobody has a scene twice.
import ../rules/kit { Thing }
import ../rules/life { Life }
import ./book

// Whether a life has answered the scene that this thing leads to, by any option.
spec fn has_had_scene(life: Life, thing: Thing) -> Bool {
  any entry in life.history {
    entry.event is :chose(choice) and book.scenes.get(choice.scene)?.cue == :sequel(:thing(thing))
  }
}

// The words for a thing, to someone who has lived this life.
pub fn use_of(thing: Thing, life: Life) -> Str {
  // Nobody is promised a scene that their life has already had.
  claim if has_had_scene(life, thing) { not result.contains("ahead") }

  // The letter, the key and the fiddle say which side of you their scene is on, and only they do.
  claim match (thing, has_had_scene(life, thing)) {
    (:letter | :key | :fiddle, true) => result.ends_with("behind you")
    (:letter | :key, false) => result.ends_with("somewhere ahead")
    (:fiddle, false) => result.starts_with("Someone ahead")
    else => not result.contains("ahead") and not result.contains("behind you")
  }

  is_behind = life.choices().any(choice => book.scenes[choice.scene].cue == :sequel(:thing(thing)))
  words(thing, is_behind)
}

table words(thing: Thing, is_behind: Bool) -> Str {
  :rope     | _     => "Reaches what an arm can't"
  :pliers   | _     => "Cuts wire, and mends most things"
  :watch    | _     => "Four minutes slow, and worth something"
  :blanket  | _     => "Keeps off a frost"
  :slicker  | _     => "Keeps off rain and storms"
  :goggles  | _     => "Keeps off dust and wind"
  :parasol  | _     => "Keeps off the heat"
  :lantern  | _     => "Can be seen a long way off"
  :spyglass | _     => "Shows trouble while it's still small"
  :salve    | _     => "Good for man or beast"
  :peaches  | _     => "Makes a friend of anyone hungry"
  :dollar   | _     => "Buys what there is to buy"
  :fiddle   | false => "Someone ahead may want a tune"
  :fiddle   | true  => "The wedding is behind you"
  :letter   | false => "She lives somewhere ahead"
  :letter   | true  => "Her place is behind you"
  :key      | false => "Fits a lock somewhere ahead"
  :key      | true  => "Its lock is behind you"
  :stones   | _     => "Would grow, given wet ground"
  :opal     | _     => "Worth a year's wages"
}
