import ./hindsight
import ./logbook { Logbook, play }
import ./plod { plod, plod_on, plodded, turned }
import ./wander { wander, wander_on }

fn named(ride: Ride, deeds: Str) -> Int {
  for who in 0..ride.lives.size {
    if hindsight.known_for(ride, ride.you, who) == deeds { return who }
  }

  panic("nobody has that name")
}

fn deed(ride: Ride, who: Int, beat: Int) -> Text {
  :chose(choice) = ride.lives[who].history[beat].event else panic("that wasn't a choice")
  trail.option_of(choice).deed
}

test "the one you were makes all your choices again, but doesn't hear what you heard at the wire" {
  before = plodded().replay().yours()
  ride = plod_on(turned(plodded(), 13, "Follow her tracks backward")).replay()
  echo = named(ride, "watered the yellow dog")
  expect ride.lives.size == 25 and ride.newest_echo() == echo and ride.echoed_ride(echo) == 1
  expect hindsight.visitors(ride)[6] == named(ride, "climbed up to the balloon")
  expect ride.apart(echo) == 23 and ride.lives[echo].choices() == before.choices()

  (was, now) = (before.now(), ride.lives[echo].now())
  expect (now.things, now.companions, now.scars) == (was.things, was.companions, was.scars)
  expect was.news.filter(item => not now.news.has(item)).map(item => item.name).sorted()
    == ["impostor", "sold"]
}

test "an echo from before the turning goes on repeating their own ride" {
  second = plod_on(turned(plodded(), 13, "Follow her tracks backward"))
  ride =
    plod_on(turned(second, 21, "Cut cards with him: water against the fiddle", from: 2)).replay()
  (elder, newest) = (named(ride, "watered the yellow dog"), named(ride, "dug out the peddler"))
  expect (ride.echoed_ride(elder), ride.echoed_ride(newest)) == (some(1), some(2))
  expect deed(ride, elder, 25) == "planted the apricot stones"
  expect deed(ride, newest, 25) == "delivered Ada's letter"
  expect ride.newest_echo() == newest and ride.apart(newest) == 4
}

test "an echo from the same turning, or a later one, isn't carried over" {
  second = plod_on(turned(plodded(), 13, "Follow her tracks backward"))
  (beat, label) = each((13, "Keep your eyes on the wire"), (0, "Wrestle it free"))
  ride = plod_on(turned(second, beat, label, from: 2)).replay()
  expect ride.echoes.values().map(turning => turning.from) == [2]
}

test "an echo chooses for themselves when your option is closed to them, and just that once" {
  first = plodded().replay()
  ride = plod_on(turned(plodded(), 9, "Leave it open for the next rider")).replay()
  echo = named(ride, "unlocked shack nine")
  expect not ride.lives[echo].now().news.has(:spring)
  expect ride.lives[echo].choices()[6].scene == first.yours().choices()[6].scene
  expect deed(ride, echo, 12) != deed(first, 0, 12)
  expect deed(ride, echo, 13) == "watered the yellow dog"
}

test "an echo has the trades from before the turning, and repeats none from after it" {
  first = plod_on(Logbook { seed: 30, moves: plod(3) + [:meet(:trade(:watch, :rope))] })
  early = turned(first, 4, "Wait for it to drop").replay()
  for who in [early.you, named(early, "swam the wash")] {
    expect (early.lives[who].now().count(:rope), early.lives[who].now().count(:watch)) == (2, 0)
  }

  ride = plod_on(turned(first, 1, "Put him on your horse and walk")).replay()
  echo = ride.lives[named(ride, "took the postman's letter")].now()
  expect (echo.count(:rope), echo.count(:watch)) == (1, 1)
}

test "you can't go back to the option that you took, a closed one, or an hour with no scene" {
  (beat, option) = each((1, 0), (1, 2), (1, 4), (1, -1), (2, 1), (3, 1), (28, 1), (-1, 1))
  expect plodded().gone_back(1, beat, option) is none
}

test "a save with moves that couldn't be made still goes back to the right scene" {
  damaged = Logbook { seed: 30, moves: [:make_camp, :choose(9)] + plod(28) }
  expect turned(damaged, 13, "Follow her tracks backward").replay()
    == turned(plodded(), 13, "Follow her tracks backward").replay()
}

// A ride as it was watched: the ride just before each beat, and then at its end.
fn watched(log: Logbook) -> List<Ride> {
  var ride = Ride(log.seed), moments = [copy ride].list()
  for move in log.moves {
    expect play(edit ride, move)
    moments.push(ride)
  }

  moments
}

fn your_choice(moments: [Ride], beat: Int) -> Choice {
  :chose(choice) = moments[beat + 1].yours().history[beat].event else panic("that wasn't a choice")
  choice
}

data Return { from: u8, stop: u8, option: u8, picks: [u8; 28] }

// The model keeps, for each ride, which riders repeat which ride, and reads the rest off the rides
// as they were watched.
test "rides that go back at random agree with a model" (
  seed: u32,
  picks: [u8; 28],
  returns: [Return; 3],
) {
  set_time_limit(120s)
  var logs = [wander(seed, picks)].list(), echoes = [List<(Int, Int)>()].list()
  var rides = [watched(logs[0])].list()
  for step in returns {
    (from, beat) = (step.from % logs.size, Int(step.stop % 7) * 4 + Int(step.stop / 7 % 2))
    (fork, was) = (rides[from][beat], your_choice(rides[from], beat))
    others = [0, 1, 2, 3].filter(option => fork.offers(option) and option != was.option)
    option = others[step.option % others.size]
    log = wander_on(logs[from].gone_back(from + 1, beat, option) else panic("declined"), step.picks)
    moments = watched(log)
    expect moments[..beat + 1] == rides[from][..beat + 1]
    expect your_choice(moments, beat) == Choice { ..was, option }

    made = moments[beat + 1].lives.find(rides[from][beat + 1].yours()) else panic("nobody is you")
    repeating = echoes[from].filter(((who, _)) => who < fork.lives.size) + [(made, from)]
    expect moments[28].echoes.map((who, turning) => (who, turning.from - 1)) == repeating
    expect moments[28].newest_echo() == made

    for later in beat..28 {
      if later % 4 >= 2 { continue }
      for who, life in moments[later].lives {
        if who == moments[later].you { continue }
        var choice = trail.own_choice(seed, who, life)
        if repeating.first_where(((echo, _)) => echo == who) is some((_, source)) {
          mine = your_choice(rides[source], later)
          is_open = trail.option_of(mine).needs.is_met(life.now())
          if mine.scene == choice.scene and is_open { choice = mine }
        }

        expect moments[28].lives[who].history[later].event == :chose(choice)
      }
    }

    logs.push(log)
    rides.push(moments)
    echoes.push(repeating)
  }
}
