// An echo is the one that the reader was: a rider who repeats the choices of an earlier ride.
part of ride

// The reader's earlier choice, if this rider is an echo who now meets its scene and can take it.
fn Ride.echo_choice(self, who: Int) -> Choice? {
  claim if result is some(choice) { can_echo(self, who, choice) }
  claim if @echoes.get(who)?.chosen_at(@beat) is some(choice) and can_echo(self, who, choice) {
    result == choice
  }

  choice = try (try @echoes.get(who)).chosen_at(@beat)
  scene = trail.next_scene(@seed, @lives[who])
  if choice.scene != scene { return none }
  if book.scenes[scene].allows(choice.option, @lives[who].now()) { choice } else { none }
}

// Whether a rider now meets the scene at which the reader made this choice, at the same day and
// hour of the ride that they repeat, and the option is open to them.
spec fn can_echo(ride: Ride, who: Int, choice: Choice) -> Bool {
  ride.echoes.get(who) is some(turning)
    and turning.chosen_at(ride.beat) == choice
    and choice.scene == trail.next_scene(ride.seed, ride.lives[who])
    and book.scenes[choice.scene].allows(choice.option, ride.lives[who].now())
}

// Whether the ride stands at the turning's scene, with the earlier option and another both open.
pub spec fn can_turn(ride: Ride, turning: Turning) -> Bool {
  turning.beat == ride.beat
    and turning.chosen_at(turning.beat) is some(before)
    and ride.scene() == before.scene
    and before.option != turning.option
    and ride.offers(before.option)
    and ride.offers(turning.option)
}

// For the claim below, the ride as it would be after an ordinary choice.
fn after_choosing(ride: Ride, option: Int) -> Ride {
  var after = ride
  _ = after.choose(option)
  after
}

// Takes another option at a turning. The rider made by the one that was taken before is an echo.
pub fn Ride.turn(edit self, turning: Turning) -> Bool {
  claim result == can_turn(old self, turning)

  // Everyone does just what they would at an ordinary choice, so all its rules hold here too.
  claim if result {
    goes_on(old self, self)
      and @you == old @you
      and @lives == after_choosing(old self, turning.option).lives
  } else {
    identical(self, old self)
  }

  // The one you were is the only new echo, and the others stay as they are.
  claim if result and turning.chosen_at(turning.beat) is some(before) {
    any echo in old @lives.size..@lives.size {
      follows(@lives[echo], old self, before.option) and every who: Int {
        @echoes.get(who) == if who == echo { some(turning) } else { (old @echoes).get(who) }
      }
    }
  }

  before = turning.chosen_at(@beat) else return false
  if turning.beat != @beat or @scene() != before.scene { return false }
  if before.option == turning.option or not @offers(before.option) { return false }

  elders = @lives.size
  if not @choose(turning.option) { return false }
  place = @lives[elders..].find_where(life => life.history[turning.beat].event == :chose(before))
    else panic("each open option that's declined makes a rider")
  @echoes[elders + place] = turning
  true
}

// The echo that this ride's own turning made, who is the newest of them. Ride 1 has none.
pub fn Ride.newest_echo(self) -> Int? { @echoes.keys().max() }

// Where this ride left the one that it came from.
pub fn Ride.origin(self) -> Turning? { @echoes.get(try @newest_echo()) }

// Whether the reader took this option of the scene that they're in, at the same day and hour of the
// ride that they came from. It needn't be open now.
pub fn Ride.took_before(self, option: Int) -> Bool {
  @scene() is some(scene) and @origin()?.chosen_at(@beat) == Choice { scene, option }
}

// The number of the ride that an echo repeats. Nobody is an echo while their life is the reader's.
pub fn Ride.echoed_ride(self, who: Int) -> Int? {
  if who == @you { none } else { @echoes.get(who)?.from }
}
