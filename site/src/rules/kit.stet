// Everything that a rider can pick up along the fence, whether they want it or not.

// `phrase` is how a journal names the thing in the middle of a sentence.
pub table Thing | label: Str        | phrase: Str          | use: Str {
  rope          | "Rope"            | "a rope"             | "Reaches what an arm can't"
  pliers        | "Fence pliers"    | "fence pliers"       | "Cuts wire, and mends most things"
  watch         | "Father's watch"  | "father's watch"     | "Four minutes slow, and worth something"
  blanket       | "Wool blanket"    | "a wool blanket"     | "Keeps off a frost"
  slicker       | "Oilskin slicker" | "an oilskin slicker" | "Keeps off rain and storms"
  goggles       | "Dust goggles"    | "dust goggles"       | "Keeps off dust and wind"
  parasol       | "Yellow parasol"  | "a yellow parasol"   | "Keeps off the heat"
  lantern       | "Lantern"         | "a lantern"          | "Can be seen a long way off"
  spyglass      | "Spyglass"        | "a spyglass"         | "Shows trouble while it's still small"
  salve         | "Tin of salve"    | "a tin of salve"     | "Good for man or beast"
  peaches       | "Can of peaches"  | "a can of peaches"   | "Makes a friend of anyone hungry"
  dollar        | "Silver dollar"   | "a silver dollar"    | "Buys what there is to buy"
  fiddle        | "Fiddle"          | "a fiddle"           | "Someone ahead may want a tune"
  letter        | "Letter for Ada"  | "a letter for Ada"   | "She lives somewhere ahead"
  key           | "Brass key"       | "a brass key"        | "Fits a lock somewhere ahead"
  stones        | "Apricot stones"  | "apricot stones"     | "Would grow, given wet ground"
  opal          | "Rough opal"      | "a rough opal"       | "Worth a year's wages"
}

pub table Scar | label: Str {
  cut_palm     | "Wire-cut palm"
  limp         | "Limp"
  broken_nose  | "Broken nose"
  cracked_rib  | "Cracked rib"
  snakebite    | "Snakebit wrist"
  burn         | "Burned forearm"
  fern         | "Lightning mark"
  cough        | "Dust cough"
  frostbite    | "Frostbit ear"
  cracked_lips | "Cracked lips"
}

pub table Companion | label: Str      | phrase: Str {
  dog               | "Yellow dog"    | "the yellow dog"
  mule              | "Gray mule"     | "the gray mule"
  goat              | "Nanny goat"    | "the nanny goat"
  crow              | "One-eyed crow" | "the one-eyed crow"
}

pub table News | label: Str        | told: Str {
  spring       | "Split rock"      | "There's sweet water under the split rock."
  ford         | "The ford"        | "The wash can be forded at the dead cottonwood."
  impostor     | "False inspector" | "The man in the inspector's coat is no inspector."
  sold         | "Company sold"    | "The Company was sold, and nobody told the riders."
  niece        | "A niece"         | "Your sister has had a girl, and named her for you."
  comet        | "The comet"       | "A comet is due, low in the west."
  railroad     | "No railroad"     | "The railroad isn't coming after all."
  endless      | "No end"          | "Nobody has found either end of the fence."
}
