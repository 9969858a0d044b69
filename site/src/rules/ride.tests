import ./plod { plodded }

fn title(ride: Ride) -> Text {
  book.scenes[ride.scene() else panic("there's no scene")].title
}

// The first ride that opens with this scene.
fn opening(wanted: Str) -> Ride {
  for seed in 0..u32(1000) {
    if title(Ride(seed)) == wanted { return Ride(seed) }
  }

  panic("no ride opens with that")
}

test "each option that's declined goes on as a rider of its own" {
  var ride = opening("A calf in the wire")
  expect ride.choose(1)
  expect ride.lives.size == 3 and ride.you == 0
  expect ride.yours().now().scars == [:cut_palm]
  expect ride.lives[1].now().things.has(:key) and ride.lives[1].now().scars.is_empty()
  expect ride.lives[2].now().things.has(:dollar) and ride.lives[2].now().news == [:sold]
}

test "an option that's closed to you can't be taken, and makes no rider" {
  var ride = opening("Somebody's ewes")
  expect not ride.choose(0) and not ride.choose(3) and not ride.choose(-1)
  expect ride.choose(2) and ride.lives.size == 2
}

test "camp is made after two choices, and the weather takes its toll of everyone" {
  var ride = opening("A calf in the wire")
  expect ride.choose(2) and not ride.make_camp()
  open = [0, 1, 2].first_where(option => ride.offers(option)) else panic("two are always open")
  expect ride.choose(open) and not ride.choose(open)

  before = ride.lives.map(life => life.now().water)
  expect ride.make_camp() and not ride.make_camp()
  expect ride.lives.map(life => life.now().water) == before.map(water => water - 1)
}

test "on one afternoon, riders with different packs meet different scenes" {
  ride = plodded(beat: 11).replay()
  afternoon = 9
  expect ride.lives[..4].map(life => book.scenes[life.choices()[5].scene].title) == [
    "Line shack number nine",
    "The inspector",
    "Ada Voss keeps bees",
    "Word of your opal has spread",
  ]

  // You used your key on the shack. The rider who was robbed still has theirs.
  (you, robbed) = (ride.lives[0], ride.lives[3])
  expect you.before(afternoon).things.has(:key) and not you.now().things.has(:key)
  expect robbed.before(afternoon).things.has(:opal) and not robbed.now().things.has(:opal)
  expect robbed.now().things.has(:key)
}

test "a trade is written in both histories, each from its own side, and there's only one a night" {
  var ride = plodded(beat: 3).replay()
  visitor = ride.visitor() else panic("there's no visitor")
  expect ride.meet(:trade(:watch, :rope)) and not ride.meet(:trade(:pliers, :rope))
  expect ride.yours().history[3].event == :met(visitor, :trade(:watch, :rope))
  expect ride.lives[visitor].history[3].event == :met(0, :trade(:rope, :watch))
  expect (ride.yours().now().count(:rope), ride.yours().now().count(:watch)) == (2, 0)
  expect (ride.lives[visitor].now().count(:rope), ride.lives[visitor].now().count(:watch)) == (0, 2)
}

test "the two at the wire each learn a piece of the other's news, and nobody else does" (
  seed: u32,
) {
  before = plodded(beat: 11, seed: seed).replay()
  visitor = before.visitor() else panic("there's no visitor")
  var ride = copy before
  expect ride.meet(:talk)

  for who, life in ride.lives {
    if who == 0 or who == visitor {
      known = before.lives[who].now().news
      fresh = before.lives[visitor - who].now().news.filter(item => not known.has(item))
      expect life.now().news == known + fresh.last_items(1)
    } else {
      expect life.now() == before.lives[who].now()
    }
  }
}

test "news crosses both ways at a talk, a trade and a swap alike" {
  var ride = plodded(beat: 7).replay()
  expect ride.visitor() == 2
  expect ride.lives[0].now().news == [:niece, :comet]
  expect ride.lives[2].now().news == [:sold, :impostor, :ford]

  expect ride.meet(each(Deal.talk, :trade(:key, :dollar), :swap))
  expect ride.lives[0].now().news == [:niece, :comet, :ford]
  expect ride.lives[2].now().news == [:sold, :impostor, :ford, :comet]
}

test "places can be swapped only on the second, fifth and last nights" {
  day = each(0..7)
  var ride = plodded(beat: day * 4 + 3).replay()
  visitor = ride.visitor()
  expect ride.meet(:swap) == [1, 4, 6].has(day)
  expect ride.you == if [1, 4, 6].has(day) { visitor } else { 0 }
}

test "nothing can be done once the week is over" {
  var ride = plodded(beat: 27).replay()
  expect ride.meet(:talk) and ride.hour() is none
  expect not ride.choose(0) and not ride.make_camp() and not ride.meet(:talk)
}
