import ../game
import ./erasing

pub view Title() {
  live eraser = erasing.eraser()

  // Only a link to a week brings someone here who has rides saved.
  live has_rides = game.rides.count() > 0

  fn saddle_up() {
    if @has_rides and game.opened_by is :week(seed) {
      @eraser.ask(erasing.sent_week(seed))
    } else {
      game.saddle_up()
    }
  }

  <h1>"Across the Long Fence"</h1>
  <section>
    <p class="lead">
      "You have seven days of fence to ride. Each time you choose, the person who chose otherwise rides on too, on the far side of the wire."
    </p>
    <p>
      "Every night, the one least like you comes to your fire. You can trade one thing. Where there's a gate, you can trade everything."
    </p>
    match game.opened_by {
      :week(seed) => <p class="invitation">"Someone has sent you week {seed}."</p>
      :broken => <p class="invitation">"That link doesn't name a week."</p>
      :absent => {}
    }
    <button class="primary" autofocus on.click={saddle_up()}>"Saddle up"</button>
    if @has_rides {
      <button on.click={game.leave_link()}>"Back to your week"</button>
    }
    <small>"About ten minutes. Your place is kept in this browser."</small>
  </section>
}
