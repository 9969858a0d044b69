// A rider's circumstances at one moment, how far apart two riders are, and what can cross the wire.
import ./kit { Companion, News, Scar, Thing }

pub const full = 6

pub type Level = Int where 0 <= it <= full

// A trade can leave a rider with two of a thing. The other lists name each of their items once.
pub data Rider {
  water: Level = 0,
  strength: Level = 0,
  things: List<Thing> = [],
  scars: List<Scar> = [],
  companions: List<Companion> = [],
  news: List<News> = [],
}

pub const outset = Rider { water: 5, strength: 5, things: [:rope, :pliers, :watch, :blanket] }

pub fn Rider.count(self, thing: Thing) -> Int { @things.count(it => it == thing) }

// The claims on trades go by `count`, so it mustn't overlook anything in a pack.
pub proof fn counts_the_whole_pack(rider: Rider, thing: Thing) {
  claim rider.count(thing) == rider.things.size - rider.things.filter(it => it != thing).size
}

// Takes away one of a thing, and leaves the rest of the pack as it was.
pub fn Rider.part_with(edit self, thing: Thing) {
  proved require @things.has(thing)
  claim every kind: Thing {
    @count(kind) == old @count(kind) - (if kind == thing { 1 } else { 0 })
  }

  claim identical(self, Rider { ..old self, things: @things })

  _ = @things.remove(@things.find(thing) else panic("the rider has the thing"))
}

// The points that each kind of difference puts between two riders.
pub data Gap { companions: Int, scars: Int, things: Int, news: Int, supplies: Int }

pub fn Gap.total(self) -> Int { @companions + @scars + @things + @news + @supplies }

pub fn gap(a: Rider, b: Rider) -> Gap {
  Gap {
    companions: 4 * Companion.all.count(it => a.companions.has(it) != b.companions.has(it)),
    scars: 3 * Scar.all.count(it => a.scars.has(it) != b.scars.has(it)),
    things: 2 * Thing.all.sum(it => (a.count(it) - b.count(it)).abs()),
    news: News.all.count(it => a.news.has(it) != b.news.has(it)),
    supplies: (a.water - b.water).abs() + (a.strength - b.strength).abs(),
  }
}

spec fn are_alike(a: Rider, b: Rider) -> Bool {
  a.water == b.water
    and a.strength == b.strength
    and (every thing: Thing { a.count(thing) == b.count(thing) })
    and (every scar: Scar { a.scars.has(scar) == b.scars.has(scar) })
    and (every friend: Companion { a.companions.has(friend) == b.companions.has(friend) })
    and (every item: News { a.news.has(item) == b.news.has(item) })
}

// How much two riders' circumstances differ. Nothing about a rider is left out of it.
pub fn difference(a: Rider, b: Rider) -> Int {
  claim result >= 0
  claim (result == 0) == are_alike(a, b)
  claim result == gap(a, b).total()

  points = gap(a, b)
  prove points.things >= 0
  prove (points.things == 0) == every thing: Thing { a.count(thing) == b.count(thing) }
  prove (points.scars == 0) == every scar: Scar { a.scars.has(scar) == b.scars.has(scar) }
  prove (points.news == 0) == every item: News { a.news.has(item) == b.news.has(item) }
  prove (points.companions == 0)
    == every friend: Companion { a.companions.has(friend) == b.companions.has(friend) }
  points.total()
}

pub fn can_trade(mine: Rider, theirs: Rider, gave: Thing, got: Thing) -> Bool {
  gave != got and mine.things.has(gave) and theirs.things.has(got)
}

pub fn trade(edit mine: Rider, edit theirs: Rider, gave: Thing, got: Thing) {
  proved require can_trade(mine, theirs, gave, got)
  claim mine.count(gave) == old mine.count(gave) - 1 and mine.count(got) == old mine.count(got) + 1
  claim every kind: Thing {
    kind == gave or kind == got or mine.count(kind) == old mine.count(kind)
  }

  // Nothing is copied and nothing is lost.
  claim every kind: Thing {
    mine.count(kind) + theirs.count(kind) == old mine.count(kind) + old theirs.count(kind)
  }

  claim identical(mine, Rider { ..old mine, things: mine.things })
  claim identical(theirs, Rider { ..old theirs, things: theirs.things })

  mine.part_with(gave)
  theirs.part_with(got)
  mine.things.push(got)
  theirs.things.push(gave)
}

// Whether a rider has kept their news and added one piece of the teller's, if any was new to them.
pub spec fn hears_one_piece(before: [News], after: [News], teller: [News]) -> Bool {
  if every item in teller { before.has(item) } { return after == before }
  after.size == before.size + 1
    and after[..before.size] == before
    and teller.has(after[before.size])
    and not before.has(after[before.size])
}

// The latest thing that this rider has heard and the listener hasn't.
pub fn Rider.news_for(self, listener: Rider) -> News? {
  @news.last_where(item => not listener.news.has(item))
}

// Learns the teller's news. That isn't an object, so the teller keeps it too.
pub fn Rider.hear_from(edit self, teller: Rider) {
  claim identical(self, Rider { ..old self, news: @news })
  claim hears_one_piece(old @news, @news, teller.news)

  if teller.news_for(self) is some(item) { @news.push(item) }
}
