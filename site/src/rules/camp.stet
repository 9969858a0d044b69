// The night's meeting at the wire: who comes, and what can be done there.
part of ride

import ./kit { Thing }
import ./life { Deal }
import ./rider { Rider, can_trade, difference, hears_one_piece, trade }

// How much a rider's circumstances differ from yours.
pub fn Ride.apart(self, who: Int) -> Int {
  claim result == difference(@lives[@you].now(), @lives[who].now())

  difference(@yours().now(), @lives[who].now())
}

// The other rider who differs most from you. Of several, it's the one who has been riding longest.
pub fn Ride.visitor(self) -> Int? {
  claim (result is none) == (@lives.size == 1)
  claim if @beat > 0 { result is not none }
  claim if result is some(visitor) {
    0 <= visitor < @lives.size and visitor != @you and every who in 0..@lives.size {
      who == @you
        or @apart(who) < @apart(visitor)
        or (@apart(who) == @apart(visitor) and who >= visitor)
    }
  }

  var best: Int? = none
  for who in 0..@lives.size {
    invariant (best is none) == every earlier in 0..who { earlier == @you }
    invariant if best is some(leader) {
      0 <= leader < who and leader != @you and every earlier in 0..who {
        earlier == @you
          or @apart(earlier) < @apart(leader)
          or (@apart(earlier) == @apart(leader) and earlier >= leader)
      }
    }

    if who == @you or (best is some(leader) and @apart(leader) >= @apart(who)) { continue }
    best = who
  }

  best
}

// Whether you could make this deal now.
pub fn Ride.permits(self, deal: Deal) -> Bool {
  claim result
    == (@beat % 4 == 3 and @visitor() is some(visitor) and match deal {
      :talk => true
      :trade(gave, got) => gave != got
        and @lives[@you].now().things.has(gave)
        and @lives[visitor].now().things.has(got)
      :swap => @beat / 4 + 1 is 2 | 5 | 7
    })

  // No night leaves you stuck.
  claim if @beat % 4 == 3 and deal == :talk { result }

  if @hour() != :night { return false }
  visitor = @visitor() else return false
  match deal {
    :talk => true
    :trade(gave, got) => can_trade(@yours().now(), @lives[visitor].now(), gave, got)
    :swap => calendar.has_gate(calendar.day_of(@beat))
  }
}

// How many of a thing a deal adds to your pack.
spec fn gain(deal: Deal, thing: Thing) -> Int {
  match deal {
    :trade(gave, got) => Int(thing == got) - Int(thing == gave)
    else => 0
  }
}

spec fn keeps_the_rest(before: Rider, after: Rider) -> Bool {
  after == Rider { ..before, things: after.things, news: after.news }
}

// Makes a deal with the visitor, which ends the night.
pub fn Ride.meet(edit self, deal: Deal) -> Bool {
  claim result == old @permits(deal)
  claim if result { goes_on(old self, self) } else { identical(self, old self) }
  claim @lives.size == old @lives.size and identical(@echoes, old @echoes)
  claim if result and old @visitor() is some(visitor) {
    @you == if deal == :swap { visitor } else { old @you }
  }

  // The two at the wire record the deal, each from their own side, and the rest sleep through it.
  claim if result and old @visitor() is some(visitor) {
    every who, life in @lives {
      life.history[old @beat].event
        == if who == old @you {
          :met(visitor, deal)
        } else if who == visitor {
          :met(old @you, if deal is :trade(gave, got) { :trade(got, gave) } else { deal })
        } else {
          :slept
        }
    }
  }

  // What your pack gains the visitor's loses, and no other pack changes.
  claim if result and old @visitor() is some(visitor) {
    every who, life in old @lives {
      every thing: Thing {
        @lives[who].now().count(thing)
          == life.now().count(thing)
            + if who == old @you {
              gain(deal, thing)
            } else if who == visitor {
              -gain(deal, thing)
            } else {
              0
            }
      }
    }
  }

  // Only things and news cross the wire.
  claim every who, life in old @lives { keeps_the_rest(life.now(), @lives[who].now()) }

  // Whatever the deal, the two at the wire each hear a piece, and the night changes nobody else.
  claim if result and old @visitor() is some(visitor) {
    every who, life in old @lives {
      if who == old @you {
        hears_one_piece(life.now().news, @lives[who].now().news, (old @lives)[visitor].now().news)
      } else if who == visitor {
        hears_one_piece(life.now().news, @lives[who].now().news, (old @lives[@you]).now().news)
      } else {
        @lives[who].now() == life.now()
      }
    }
  }

  // Nobody forgets anything, or learns what neither of the two knew.
  claim every who, life in old @lives {
    every item in life.now().news { @lives[who].now().news.has(item) }
  }

  claim if old @visitor() is some(visitor) {
    every who, life in old @lives {
      every item in @lives[who].now().news {
        life.now().news.has(item)
          or (old @lives[@you]).now().news.has(item)
          or (old @lives)[visitor].now().news.has(item)
      }
    }
  }

  if not @permits(deal) { return false }
  visitor = @visitor() else panic("a deal is permitted only with a visitor")
  (mine, theirs) = dealt(@yours().now(), @lives[visitor].now(), deal)
  @advance(List.filled_by(@lives.size, who => {
    (event, after) = if who == @you {
      (Event.met(visitor, deal), copy mine)
    } else if who == visitor {
      (Event.met(@you, mirrored(deal)), copy theirs)
    } else {
      (Event.slept, @lives[who].now())
    }

    Step { from: who, entry: Entry { weather: @today(), event, after } }
  }))

  // Each life stays whole on its own side of the wire. It's the reader who goes through the gate.
  if deal == :swap { @you = visitor }
  true
}

// The two riders after a deal. Whatever else they do, each passes on a piece of news.
fn dealt(take mine: Rider, take theirs: Rider, deal: Deal) -> (Rider, Rider) {
  proved require if deal is :trade(gave, got) { can_trade(mine, theirs, gave, got) }
  claim every thing: Thing {
    result.0.count(thing) == old mine.count(thing) + gain(deal, thing)
      and result.1.count(thing) == old theirs.count(thing) - gain(deal, thing)
  }

  claim hears_one_piece(old mine.news, result.0.news, old theirs.news)
  claim hears_one_piece(old theirs.news, result.1.news, old mine.news)

  if deal is :trade(gave, got) { trade(edit mine, edit theirs, gave, got) }
  mine.hear_from(theirs)
  theirs.hear_from(mine)
  (mine, theirs)
}

// A deal as it looks from the other side.
fn mirrored(deal: Deal) -> Deal {
  if deal is :trade(gave, got) { :trade(got, gave) } else { deal }
}
