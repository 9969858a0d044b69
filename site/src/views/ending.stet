// The end of the week: what became of you and of another rider, and both journals.
import browser
import icons { Icon }
import widgets/tabs

import ../game
import ../rules/hindsight
import ../stories/epilogue { epilogue }
import ../stories/journal
import ./belongings { Circumstances }
import ./journals { Journals }
import ./partings { Partings }
import ./roster { Roster }

table Paper | label: Str {
  journals  | "Two journals"
  roster    | "Every rider"
}

pub view Ending(other: Int) {
  var paper = Paper.journals

  live name = hindsight.name(game.ride.yours(), game.ride.lives[other])

  fn read_journal(who: Int) {
    game.pick(who)
    @paper = :journals
    Window.scroll_to("map")
  }

  <div class="ending">
    <header>
      <p class="eyebrow">"Seven days"</p>
      <h2 tabindex="-1" autofocus>"Your stretch is ridden. The fence goes on."</h2>
      <p class="tally">"You set out alone, and {game.ride.lives.size} of you came in."</p>
    </header>
    <Partings other={other}/>
    <div class="fates">
      <Fate title="You" class="near-side" who={game.ride.you}/>
      <Fate title={@name} class="far-side" who={other}/>
    </div>
    <tabs.Tabs
      id="papers"
      aria-label="Papers"
      items={Paper.all}
      selected={@paper}
      on.select={@paper = value}
    >
      view label(paper) { {paper.label} }
    </tabs.Tabs>
    <tabs.Panel id="papers">
      match @paper {
        :journals => <Journals other={other}/>
        :roster => <Roster other={other} on.pick={read_journal(value)}/>
      }
    </tabs.Panel>
    <footer>
      <button class="primary" on.click={game.begin_new_week()}>"Ride another week"</button>
      <button on.click={game.begin(game.ride.seed)}>"Ride this week again"</button>
      <button
        on.click={Files.download(File([journal.keepsake(game.ride, other)], "two-journals.txt"))}
      >
        <Icon name={icons.download}/>"Keep both journals"
      </button>
    </footer>
  </div>
}

view Fate(title: Str, who: Int, ...section) {
  <section class="panel fate" ...>
    <h3 class="eyebrow">{title}</h3>
    <p>{epilogue(game.ride.lives[who])}</p>
    <Circumstances rider={game.ride.lives[who].now()}/>
  </section>
}
