// Your journal, and another rider's beside it, a day to a row.
import ../game
import ../rules/calendar
import ../rules/hindsight
import ../rules/life { shared_beats }
import ../stories/journal
import ./echoes { EchoMark }

pub view Journals(other: Int?) {
  live yours = game.ride.yours()
  live parting = other.map(who => shared_beats(@yours, game.ride.lives[who]))

  <div class="journals">
    <Journal title="Your journal" class="near-side" who={game.ride.you} parting={@parting}/>
    if other is some(who) {
      <Journal
        title="The journal of {hindsight.name(game.ride, game.ride.you, who)}"
        class="far-side"
        who={who}
        parting={@parting}
      />
    }
  </div>
}

view Journal(title: Str, who: Int, parting: Int?, ...article) {
  <article class="journal" ...>
    <header><h3>{title}</h3><EchoMark who={who}/></header>
    if game.ride.beat == 0 { <p>"Nothing has happened yet."</p> }
    for day in 0..game.ride.beat.ceil_div(calendar.beats_a_day) {
      <section>
        <h4>{journal.heading(game.ride, day)}</h4>
        for beat in journal.beats_of(game.ride, day) {
          <p class.shared={beat < (parting else 0)} class.parting={beat == parting}>
            {journal.line(game.ride, who, beat)}
          </p>
        }
      </section>
    }
  </article>
}
