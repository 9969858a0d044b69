// The week as the reader rode it, in whichever life was theirs at the time.
import ../rules/calendar
import ../rules/hindsight
import ../rules/life { Choice }
import ../rules/ride { Ride }
import ../rules/rider { Rider }
import ../rules/trail { option_of }
import ./book

// A choice, with the open options that were declined there, or else a trade or a swap.
pub data Stop { key beat: Int, title: Text, taken: Text, declined: List<Choice> = [] }

pub fn Stop.when(self) -> Text {
  "Day {calendar.day_of(@beat) + 1} · {calendar.hour_of(@beat).name}"
}

pub fn stops(ride: Ride) -> List<Stop> {
  List.filled_by(ride.beat, beat => beat).filter_map(beat => stop_at(ride, beat))
}

fn stop_at(ride: Ride, beat: Int) -> Stop? {
  who = hindsight.held_at(ride, beat)
  life = ride.lives[who]
  match life.history[beat].event {
    :chose(choice) => Stop {
      beat,
      title: book.scenes[choice.scene].title,
      taken: option_of(choice).label,
      declined: declined_choices(choice, life.before(beat)),
    }
    :met(other, :trade(gave, got)) => Stop {
      beat,
      title: "At the wire",
      taken: "Traded {gave.phrase} for {got.phrase} with {hindsight.name(ride, who, other)}",
    }
    :met(other, :swap) => Stop {
      beat,
      title: "At the gate",
      taken: "Swapped places with {hindsight.name(ride, who, other)}",
    }
    else => none
  }
}

// `rider` is as they were just before the choice.
fn declined_choices(taken: Choice, rider: Rider) -> List<Choice> {
  claim every choice: Choice {
    result.has(choice)
      == (choice.scene == taken.scene
        and choice.option != taken.option
        and book.scenes[taken.scene].allows(choice.option, rider))
  }

  scene = book.scenes[taken.scene]
  List
    .filled_by(scene.options.size, option => Choice { ..taken, option })
    .filter(choice => choice != taken and scene.allows(choice.option, rider))
}
