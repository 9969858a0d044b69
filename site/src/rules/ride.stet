// A ride is every life so far, and which of them is the reader's. The claims on its type are the
// page's rules, and no move can break them.
import ../stories/book
import ./calendar { Hour }
import ./effect { applied }
import ./life {
  Choice, Entry, Event, Life, Step, grown, have_all_parted, is_fork, only_choices_branch,
}
import ./trail
import ./turning { Turning }
import ./weather { Weather, forecast }

part camp
part echo

pub type Ride {
  pub readonly seed: u32,
  pub readonly forecast: List<Weather>,
  pub readonly lives: List<Life>,
  pub readonly you: Int,
  pub readonly beat: Int,

  // The riders who repeat an earlier ride, each with the turning that made them.
  pub readonly echoes: Map<Int, Turning> = Map(),
}
  claim 0 <= @you < @lives.size and 0 <= @beat <= calendar.beats and @forecast.size == calendar.days

  // Every rider keeps pace.
  claim every life in @lives { life.history.size == @beat }

  claim every who, _ in @echoes { 0 <= who < @lives.size }

  // From the first choice on, there's someone beyond the wire.
  claim @beat == 0 or @lives.size >= 2

  // Any two riders have exactly the same history up to one scene, which they answered differently.
  claim have_all_parted(@lives)

  // Every rider meets the same weather.
  claim every life in @lives {
    every beat in 0..@beat {
      life.history[beat].weather == @forecast[calendar.day_of(beat)]
    }
  }

pub fn Ride.new(seed: u32) -> Ride {
  claim result.seed == seed and result.forecast == forecast(seed)
  claim result.beat == 0 and result.lives.size == 1 and result.echoes.size == 0

  Ride { seed, forecast: forecast(seed), lives: [Life {}], you: 0, beat: 0 }
}

pub fn Ride.yours(self) -> read Life { @lives[@you] }

// The hour that comes next, or none once the week is over.
pub fn Ride.hour(self) -> Hour? {
  claim if @beat == 7 * 4 { result is none } else { result == calendar.hour_of(@beat) }

  if @beat < calendar.beats { calendar.hour_of(@beat) } else { none }
}

// The scene that you have to answer, if it's time for one.
pub fn Ride.scene(self) -> Int? {
  claim (result is not none) == (@beat < calendar.beats and @beat % 4 < 2)
  claim if result is some(scene) { scene == trail.next_scene(@seed, @lives[@you]) }

  if @hour() is some(:morning | :afternoon) { trail.next_scene(@seed, @yours()) } else { none }
}

// Whether each of the earlier ride's lives has gained one entry, with its past left as it was.
pub spec fn goes_on(earlier: Ride, later: Ride) -> Bool {
  later.beat == earlier.beat + 1
    and later.seed == earlier.seed
    and later.forecast == earlier.forecast
    and later.lives.size >= earlier.lives.size
    and every i, life in earlier.lives { later.lives[i].history[..earlier.beat] == life.history }
}

// Whether all the earlier ride's riders are in the later one, each with the same past, and
// repeating the same ride if they repeated one.
pub spec fn grows_from(earlier: Ride, later: Ride) -> Bool {
  later.beat >= earlier.beat
    and later.lives.size >= earlier.lives.size
    and every who, life in earlier.lives {
      later.lives[who].history[..earlier.beat] == life.history
        and later.echoes.get(who) == earlier.echoes.get(who)
    }
}

// Whether you could take this option now.
pub fn Ride.offers(self, option: Int) -> Bool {
  claim result
    == (@scene() is some(scene)
      and 0 <= scene < book.scenes.size
      and book.scenes[scene].options.get(option) is some(it)
      and it.needs.is_met(@lives[@you].now()))

  @scene() is some(scene) and book.scenes[scene].allows(option, @yours().now())
}

// Whether a life is what `earlier`'s reader would be, just after taking this option.
spec fn follows(life: Life, earlier: Ride, option: Int) -> Bool {
  earlier.scene() is some(scene)
    and life.history
      == earlier.yours().history
        + [lived(earlier.yours(), Choice { scene, option }, earlier.today())]
}

// Whether an entry answers the scene that this life's own past leads to, by an option that's open
// to it, and leaves its rider with that option's effects.
spec fn answers(entry: Entry, life: Life, seed: u32) -> Bool {
  entry.event is :chose(choice)
    and choice.scene == trail.next_scene(seed, life)
    and 0 <= choice.scene < book.scenes.size
    and book.scenes[choice.scene].allows(choice.option, life.now())
    and entry.after == applied(life.now(), book.scenes[choice.scene].options[choice.option].effects)
}

// Takes an option, and makes a new rider for each one that you could have taken instead.
pub fn Ride.choose(edit self, option: Int) -> Bool {
  claim result == old @offers(option)
  claim identical(@echoes, old @echoes)
  claim if result {
    goes_on(old self, self) and @you == old @you
  } else {
    identical(self, old self)
  }

  claim if result {
    follows(@yours(), old self, option) and @lives.size > old @lives.size
  }

  claim if result {
    every other: Int {
      if old @offers(other) {
        any life in @lives { follows(life, old self, other) }
      }
    }
  }

  // Every rider meets a scene of their own.
  claim if result {
    every who, life in old @lives { answers(@lives[who].history[old @beat], life, @seed) }
  }

  // An echo beyond the wire takes your earlier option whenever they can.
  claim if result {
    every who in 0..old @lives.size {
      every choice: Choice {
        if who != @you and can_echo(old self, who, choice) {
          @lives[who].history[old @beat].event == :chose(choice)
        }
      }
    }
  }

  // Otherwise, those beyond the wire choose for themselves.
  claim if result {
    every who, life in old @lives {
      who == @you
        or (any choice: Choice { can_echo(old self, who, choice) })
        or @lives[who].history[old @beat].event == :chose(trail.own_choice(@seed, who, life))
    }
  }

  // Nobody is made but those who took an open option that you declined. No two lives are the same,
  // so there's just one for each.
  claim every who in old @lives.size..@lives.size {
    any other: Int {
      other != option and old @offers(other) and follows(@lives[who], old self, other)
    }
  }

  if not @offers(option) { return false }
  scene = @scene() else panic("an option is offered only in a scene")
  taken = Choice { scene, option }
  carried_on = List.filled_by(@lives.size, who => {
    choice = if who == @you {
      taken
    } else {
      @echo_choice(who) else trail.own_choice(@seed, who, @lives[who])
    }

    Step { from: who, entry: lived(@lives[who], choice, @today()) }
  })

  @advance(carried_on + @declined_steps(taken))
  true
}

// A step from your life for each of the other options that are open to you.
fn Ride.declined_steps(self, taken: Choice) -> List<Step> {
  claim only_choices_branch(result) and result.size >= 1

  // Each step takes an open option that you declined.
  claim every step in result {
    step.from == @you
      and step.entry.weather == @today()
      and step.entry.event is :chose(made)
      and made.scene == taken.scene
      and made != taken
      and book.scenes[taken.scene].allows(made.option, @yours().now())
      and step.entry == lived(@yours(), made, @today())
  }

  // Each such option has a step.
  claim every option: Int {
    if option != taken.option and book.scenes[taken.scene].allows(option, @yours().now()) {
      any step in result {
        step.entry == lived(@yours(), Choice { ..taken, option }, @today())
      }
    }
  }

  scene = book.scenes[taken.scene]

  // Two options need nothing, so there's always one to decline.
  prove any option in 0..scene.options.size {
    option != taken.option and scene.options[option].needs == :nothing
  }

  List
    .filled_by(scene.options.size, option => Choice { ..taken, option })
    .filter(choice => choice != taken and scene.allows(choice.option, @yours().now()))
    .map(choice => Step { from: @you, entry: lived(@yours(), choice, @today()) })
}

fn lived(life: Life, choice: Choice, weather: Weather) -> Entry {
  claim result.weather == weather and result.event == :chose(choice)
  claim result.after
    == applied(life.now(), book.scenes[choice.scene].options[choice.option].effects)

  Entry {
    weather,
    event: :chose(choice),
    after: applied(life.now(), trail.option_of(choice).effects),
  }
}

// Ends the day's riding, when its weather takes its toll of everyone.
pub fn Ride.make_camp(edit self) -> Bool {
  claim result == (old @hour() == :dusk)
  claim identical(@echoes, old @echoes)
  claim if result {
    goes_on(old self, self) and @you == old @you
  } else {
    identical(self, old self)
  }

  claim if result {
    @lives.size == old @lives.size
      and every who, life in old @lives { @lives[who].now() == (old @today()).endured(life.now()) }
  }

  claim if result {
    every life in @lives { life.history[old @beat].event == :endured }
  }

  if @hour() != :dusk { return false }
  weather = @today()
  @advance(List.filled_by(@lives.size, who => Step {
    from: who,
    entry: Entry { weather, event: :endured, after: weather.endured(@lives[who].now()) },
  }))

  true
}

fn Ride.today(self) -> Weather { @forecast[calendar.day_of(@beat)] }

// Moves everyone on by a beat. The first steps carry on the lives that there are, in their order.
fn Ride.advance(edit self, steps: [Step]) {
  proved require @beat < calendar.beats and steps.size >= max(@lives.size, 2)
  proved require only_choices_branch(steps)
  proved require every i, step in steps {
    step.entry.weather == @today() and step.from == if i < @lives.size { i } else { @you }
  }

  claim goes_on(old self, self) and @you == old @you and @lives.size == steps.size
  claim identical(@echoes, old @echoes)
  claim every i, step in steps {
    @lives[i].history == (old @lives)[step.from].history + [step.entry]
  }

  @lives = grown(@lives, steps)
  @beat += 1
}
