// A life is one rider's whole history. This file keeps the rule that any two of them are the same
// up to a single choice.
import ./kit { Thing }
import ./rider { Rider, outset }
import ./weather { Weather }

// An option of a scene, by their places in the book.
pub data Choice { scene: Int, option: Int }

// What two riders do at the wire.
pub type Deal = talk | trade(gave: Thing, got: Thing) | swap

pub type Event = chose(Choice) | endured | slept | met(other: Int, deal: Deal)

// `after` is all that the rider had and knew when the event was over.
pub data Entry { weather: Weather, event: Event, after: Rider }

pub data Life { history: List<Entry> = [] }

// The rider as they were when `beat` began.
pub fn Life.before(self, beat: Int) -> Rider {
  if beat == 0 { outset } else { @history[beat - 1].after }
}

pub fn Life.now(self) -> Rider {
  claim result == if @history.last() is some(entry) { entry.after } else { outset }

  @before(@history.size)
}

pub fn Life.choices(self) -> List<Choice> {
  @history.filter_map(entry => if entry.event is :chose(choice) { some(choice) } else { none })
}

// Whether these are two different answers to the same scene.
pub spec fn is_fork(a: Entry, b: Entry) -> Bool {
  match (a.event, b.event) {
    (:chose(one), :chose(other)) => one.scene == other.scene and one.option != other.option
    else => false
  }
}

pub spec fn part_at(a: Life, b: Life, beat: Int) -> Bool {
  0 <= beat < a.history.size
    and beat < b.history.size
    and (every earlier in 0..beat { a.history[earlier] == b.history[earlier] })
    and is_fork(a.history[beat], b.history[beat])
}

pub spec fn have_parted(a: Life, b: Life) -> Bool {
  any beat in 0..a.history.size { part_at(a, b, beat) }
}

pub spec fn have_all_parted(lives: [Life]) -> Bool {
  every i in 0..lives.size {
    every j in 0..lives.size { i == j or have_parted(lives[i], lives[j]) }
  }
}

// How many entries two lives share. If they have parted, that's the beat at which they did.
pub fn shared_beats(a: Life, b: Life) -> Int {
  claim 0 <= result <= a.history.size
  claim if have_parted(a, b) { part_at(a, b, result) }

  var beat = 0
  while beat < a.history.size and beat < b.history.size and a.history[beat] == b.history[beat] {
    beat += 1
  }

  beat
}

// One way for the life at index `from` to go on.
pub data Step { from: Int, entry: Entry }

// A life may go on in several ways at once, but only by answering a scene in several ways.
pub spec fn only_choices_branch(steps: [Step]) -> Bool {
  every i in 0..steps.size {
    every j in 0..steps.size {
      i == j or steps[i].from != steps[j].from or is_fork(steps[i].entry, steps[j].entry)
    }
  }
}

// Makes a life for each step. This is the only way that a history grows or that a rider is made.
pub fn grown(lives: [Life], steps: [Step]) -> List<Life> {
  proved require have_all_parted(lives) and only_choices_branch(steps)
  proved require every step in steps { 0 <= step.from < lives.size }
  claim result.size == steps.size
  claim every i, step in steps { result[i].history == lives[step.from].history + [step.entry] }
  claim have_all_parted(result)

  // Two lives that had parted still have, and two steps from one life part here.
  steps.map(step => Life { history: lives[step.from].history + [step.entry] })
}
