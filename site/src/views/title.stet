import ../game

pub view Title() {
  <h1>"Across the Long Fence"</h1>
  <section>
    <p class="lead">
      "You have seven days of fence to ride. Each time you choose, the person who chose otherwise rides on too, on the far side of the wire."
    </p>
    <p>
      "Every night, the one least like you comes to your fire. You can trade one thing. Where there's a gate, you can trade everything."
    </p>
    match game.opened_by {
      :week(seed) => <p class="invitation">"Someone has sent you week {seed}."</p>
      :broken => <p class="invitation">"That link doesn't name a week."</p>
      :absent => {}
    }
    <button class="primary" autofocus on.click={game.saddle_up()}>"Saddle up"</button>
    <small>"About ten minutes. Your place is kept in this browser."</small>
  </section>
}
