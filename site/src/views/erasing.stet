// The buttons that erase rides: what each one asks first, and what a yes then erases.
import widgets/dialog

import ../game

pub type Question { title: Text, loss: Text, accept: Text, decline: Text, erasure: Erasure }

// The first drops the open ride alone, and the others erase every ride of the week.
type Erasure = drop_ride | abandon_week | begin_new_week | begin_week(seed: u32)

// "Start over", in the banner.
pub fn start_over() -> Question {
  (title, loss, erasure): (Text, Text, Erasure) = if game.way_back is some(from) {
    (
      "Give up this ride?",
      "Only ride {game.rides.open} will be lost. You'll return to the ending of ride {from}.",
      :drop_ride,
    )
  } else if loss_of_several_rides() is some(all) {
    ("Give up this week?", all, :abandon_week)
  } else {
    ("Give up this ride?", "Every rider and journal from this week will be lost.", :abandon_week)
  }

  Question { title, loss, accept: "Give it up", decline: "Keep riding", erasure }
}

// "Ride another week" and "Ride this week again", at the ending.
pub fn another_week() -> Question { at_ending("Ride another week?", :begin_new_week) }

pub fn same_week() -> Question {
  at_ending("Ride this week again?", :begin_week(game.ride.seed))
}

fn at_ending(title: Str, erasure: Erasure) -> Question {
  loss = loss_of_several_rides() else "This week's journals and its map will be lost."
  Question { title, loss, accept: "Erase this week", decline: "Keep this week", erasure }
}

fn loss_of_several_rides() -> Text? {
  if game.rides.count() < 2 { return none }
  "This week's {game.rides.count()} rides will be lost, with their journals and maps."
}

// "Saddle up", when a link has brought someone who has rides saved to the title screen.
pub fn sent_week(seed: u32) -> Question {
  (rides, saved_week) = (game.rides.count(), game.ride.seed)
  Question {
    title: "Ride week {seed}?",
    loss: if rides == 1 {
      "Your ride of week {saved_week} will be lost, with its journals and its map."
    } else {
      "Your {rides} rides of week {saved_week} will be lost, with their journals and maps."
    },
    accept: "Erase my week",
    decline: "Keep my week",
    erasure: :begin_week(seed),
  }
}

// Asks a question, and erases only after a yes. A view that has such a button keeps one of these.
pub helper eraser() {
  var asking: Question? = none

  pub fn ask(question: Question) { @asking = question }

  // Unlike an action, a task stops with its view, and takes its question with it. The views have
  // `game.fresh_starts` as their key, so a question goes when another tab moves.
  task wait_for_answer {
    run while @asking is some(question)

    is_sure = await dialog.confirm(
      question.title,
      detail: question.loss,
      accept: question.accept,
      decline: question.decline,
      is_destructive: true,
    )

    @asking = none
    if not is_sure { return }
    match question.erasure {
      :drop_ride => game.drop_ride()
      :abandon_week => game.abandon()
      :begin_new_week => game.begin_again(game.new_seed())
      :begin_week(seed) => game.begin_again(seed)
    }
  }
}
