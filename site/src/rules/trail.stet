// What a rider meets next, and what one does about it when nobody is choosing for them.
import random

import ../stories/book
import ./calendar
import ./life { Choice, Life }
import ./scene { Option, Temper }
import ./weather { forecast }

// Each use of the seed has a stream of its own. The weather has stream 0.
const deck_stream = 1
const first_beat_stream = 2

// A rider needs some days to come by the things that sequels are about.
const first_sequel_day = 2

pub fn option_of(choice: Choice) -> read Option { book.scenes[choice.scene].options[choice.option] }

// The scene that comes next in a life. It follows from the seed and the history alone, so two
// riders with one past meet the same thing.
pub fn next_scene(seed: u32, life: Life) -> Int {
  beat = life.history.size
  special = if calendar.hour_of(beat) == :morning {
    weather_scene(seed, beat)
  } else {
    sequel(seed, life)
  }

  special else deck(seed)[life.choices().size]
}

fn weather_scene(seed: u32, beat: Int) -> Int? {
  weather = forecast(seed)[calendar.day_of(beat)]
  book.scenes.find_where(scene => scene.cue == :weather(weather))
}

// On most afternoons, a rider who is due a sequel gets one.
fn sequel(seed: u32, life: Life) -> Int? {
  beat = life.history.size
  var rng = random.stream(seed, first_beat_stream + beat)
  if calendar.day_of(beat) < first_sequel_day or rng.below(4) == 0 { return none }

  (rider, choices) = (life.now(), life.choices())
  var due = List<Int>()
  for index, scene in book.scenes {
    is_new = not choices.any(choice => choice.scene == index)
    if scene.cue is :sequel(need) and need.is_met(rider) and is_new { due.push(index) }
  }

  rng.choice(due)
}

// The scenes of chance, with one set aside for each of the week's stops.
fn deck(seed: u32) -> List<Int> {
  var cards = List<Int>(), rng = random.stream(seed, deck_stream)
  for index, scene in book.scenes {
    if scene.cue == :chance { cards.push(index) }
  }

  rng.shuffle(edit cards)
  cards
}

// What rider number `who` meets next, and does about it.
pub fn own_choice(seed: u32, who: Int, life: Life) -> Choice {
  claim result.scene == next_scene(seed, life)
  claim 0 <= result.scene < book.scenes.size
    and book.scenes[result.scene].allows(result.option, life.now())

  scene = next_scene(seed, life)
  Choice { scene, option: instinct(seed, who, life, scene) }
}

// The option that a rider takes on their own. They lean toward the temper of their last
// choice, and toward using what they carry, and there's some whim in it.
fn instinct(seed: u32, who: Int, life: Life, scene: Int) -> Int {
  claim book.scenes[scene].allows(result, life.now())

  var rng = random.stream(seed, first_beat_stream + (who + 1) * calendar.beats + life.history.size)
  habit = life.choices().last().map(choice => option_of(choice).temper)
  rider = life.now()
  options = book.scenes[scene].options
  var appeals = List<Int>()
  for at, option in options {
    invariant appeals.size == at
    invariant every i in 0..at { (appeals[i] >= 0) == options[i].needs.is_met(rider) }

    appeals.push(if option.needs.is_met(rider) { appeal(option, habit) + rng.below(5) } else { -1 })
  }

  appeals.find_max_by(it => it) else panic("every scene has options")
}

fn appeal(option: Option, habit: Temper?) -> Int {
  3 * Int(option.temper == habit) + 2 * Int(option.needs != :nothing)
}
