import widgets/dialog

import ../game
import ../stories/journal

pub view Title() {
  var is_asking = false

  // Only a link to a week brings someone here who has rides saved.
  live has_rides = game.rides.count() > 0

  // As in the banner, this is a task so that its question goes when another tab moves.
  task ask_to_ride_sent_week {
    run while @is_asking

    :week(seed) = game.opened_by else return
    is_sure = await dialog.confirm(
      "Ride week {seed}?",
      detail: journal.saved_loss_line(game.ride.seed, game.rides.count()),
      accept: "Erase my week",
      decline: "Keep my week",
      is_destructive: true,
    )

    @is_asking = false
    if is_sure { game.begin_again(seed) }
  }

  <h1>"Across the Long Fence"</h1>
  <section>
    <p class="lead">
      "You have seven days of fence to ride. Each time you choose, the person who chose otherwise rides on too, on the far side of the wire."
    </p>
    <p>
      "Every night, the one least like you comes to your fire. You can trade one thing. Where there's a gate, you can trade everything."
    </p>
    match game.opened_by {
      :week(seed) => <p class="invitation">"Someone has sent you week {seed}."</p>
      :broken => <p class="invitation">"That link doesn't name a week."</p>
      :absent => {}
    }
    <button
      class="primary"
      autofocus
      on.click={if @has_rides { @is_asking = true } else { game.saddle_up() }}
    >
      "Saddle up"
    </button>
    if @has_rides {
      <button on.click={game.leave_link()}>"Back to your week"</button>
    }
    <small>"About ten minutes. Your place is kept in this browser."</small>
  </section>
}
