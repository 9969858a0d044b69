// Everything that a rider can pick up along the fence, whether they want it or not.

// `phrase` is how a journal names the thing in the middle of a sentence.
pub table Thing | label: Str        | phrase: Str {
  rope          | "Rope"            | "a rope"
  pliers        | "Fence pliers"    | "fence pliers"
  watch         | "Father's watch"  | "father's watch"
  blanket       | "Wool blanket"    | "a wool blanket"
  slicker       | "Oilskin slicker" | "an oilskin slicker"
  goggles       | "Dust goggles"    | "dust goggles"
  parasol       | "Yellow parasol"  | "a yellow parasol"
  lantern       | "Lantern"         | "a lantern"
  spyglass      | "Spyglass"        | "a spyglass"
  salve         | "Tin of salve"    | "a tin of salve"
  peaches       | "Can of peaches"  | "a can of peaches"
  dollar        | "Silver dollar"   | "a silver dollar"
  fiddle        | "Fiddle"          | "a fiddle"
  letter        | "Letter for Ada"  | "a letter for Ada"
  key           | "Brass key"       | "a brass key"
  stones        | "Apricot stones"  | "apricot stones"
  opal          | "Rough opal"      | "a rough opal"
}

pub table Scar | label: Str {
  cut_palm     | "Wire-cut palm"
  limp         | "Limp"
  broken_nose  | "Broken nose"
  cracked_rib  | "Cracked rib"
  snakebite    | "Snakebit wrist"
  burn         | "Burned forearm"
  fern         | "Lightning mark"
  cough        | "Dust cough"
  frostbite    | "Frostbit ear"
  cracked_lips | "Cracked lips"
}

pub table Companion | label: Str      | phrase: Str {
  dog               | "Yellow dog"    | "the yellow dog"
  mule              | "Gray mule"     | "the gray mule"
  goat              | "Nanny goat"    | "the nanny goat"
  crow              | "One-eyed crow" | "the one-eyed crow"
}

pub table News | label: Str        | told: Str {
  spring       | "Split rock"      | "There's sweet water under the split rock."
  ford         | "The ford"        | "The wash can be forded at the dead cottonwood."
  impostor     | "False inspector" | "The man in the inspector's coat is no inspector."
  sold         | "Company sold"    | "The Company was sold, and nobody told the riders."
  niece        | "A niece"         | "Your sister has had a girl, and named her for you."
  comet        | "The comet"       | "A comet is due, low in the west."
  railroad     | "No railroad"     | "The railroad isn't coming after all."
  endless      | "No end"          | "Nobody has found either end of the fence."
}
