// The ways in which a day can change a rider.
import ./kit { Companion, News, Scar, Thing }
import ./rider { Rider, full }

pub type Effect =
  | gain(Thing)
  | lose(Thing)
  | scar(Scar)
  | join(Companion)
  | leave(Companion)
  | hear(News)
  | water(i8)
  | strength(i8)

pub fn applied(before: Rider, effects: [Effect]) -> Rider {
  // Only a trade can leave a rider with two of a thing.
  claim every thing: Thing { result.count(thing) <= max(before.count(thing), 1) }

  var after = before
  for effect in effects { apply(edit after, effect) }

  after
}

fn apply(edit rider: Rider, effect: Effect) {
  match effect {
    :gain(thing) => if not rider.things.has(thing) { rider.things.push(thing) }
    :lose(thing) => if rider.things.has(thing) { rider.part_with(thing) }
    :scar(scar) => if not rider.scars.has(scar) { rider.scars.push(scar) }
    :join(friend) => if not rider.companions.has(friend) { rider.companions.push(friend) }
    :leave(friend) => rider.companions.retain(other => other != friend)
    :hear(item) => if not rider.news.has(item) { rider.news.push(item) }
    :water(amount) => rider.water = (rider.water + amount).clamp(0, full)
    :strength(amount) => rider.strength = (rider.strength + amount).clamp(0, full)
  }
}

// What really changed, which can be less than was dealt: a full canteen takes no more water.
pub fn changes(before: Rider, after: Rider) -> List<Effect> {
  Companion.all
      .filter(it => after.companions.has(it) and not before.companions.has(it))
      .map(it => Effect.join(it))
    + Companion.all
      .filter(it => before.companions.has(it) and not after.companions.has(it))
      .map(it => Effect.leave(it))
    + Thing.all.filter(it => after.count(it) > before.count(it)).map(it => Effect.gain(it))
    + Thing.all.filter(it => after.count(it) < before.count(it)).map(it => Effect.lose(it))
    + after.scars.filter(it => not before.scars.has(it)).map(it => Effect.scar(it))
    + supply_changes(before, after)
    + after.news.filter(it => not before.news.has(it)).map(it => Effect.hear(it))
}

fn supply_changes(before: Rider, after: Rider) -> List<Effect> {
  var found = List<Effect>()
  if after.water != before.water { found.push(:water(i8(after.water - before.water))) }
  if after.strength != before.strength {
    found.push(:strength(i8(after.strength - before.strength)))
  }

  found
}
