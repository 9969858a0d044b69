// The end of the week: what became of you and of another rider, and both journals.
import browser
import icons { Icon }

import ../game
import ../rules/hindsight
import ../stories/epilogue { epilogue }
import ../stories/journal
import ./belongings { Circumstances }
import ./journals { Journals }
import ./partings { Partings }

pub view Ending(other: Int) {
  live name = hindsight.name(game.ride.yours(), game.ride.lives[other])

  <div class="ending">
    <header>
      <p class="eyebrow">"Seven days"</p>
      <h2 tabindex="-1" autofocus>"Your stretch is ridden. The fence goes on."</h2>
      <p class="tally">"You set out alone, and {game.ride.lives.size} of you came in."</p>
    </header>
    <Partings other={other}/>
    <div class="fates">
      <Fate title="You" class="near-side" who={game.ride.you}/>
      <Fate title={@name} class="far-side" who={other}/>
    </div>
    <Journals other={other}/>
    <footer>
      <button class="primary" on.click={game.begin_new_week()}>"Ride another week"</button>
      <button on.click={game.begin(game.ride.seed)}>"Ride this week again"</button>
      <button
        on.click={Files.download(File([journal.keepsake(game.ride, other)], "two-journals.txt"))}
      >
        <Icon name={icons.download}/>"Keep both journals"
      </button>
    </footer>
  </div>
}

view Fate(title: Str, who: Int, ...section) {
  <section class="panel fate" ...>
    <h3 class="eyebrow">{title}</h3>
    <p>{epilogue(game.ride.lives[who])}</p>
    <Circumstances rider={game.ride.lives[who].now()}/>
  </section>
}
