// The end of the week: what became of you and of another rider, and both journals.
import browser
import icons { Icon }
import widgets/tabs

import ../game
import ../rules/hindsight
import ../stories/epilogue { epilogue }
import ../stories/keepsake
import ./belongings { Circumstances }
import ./echoes { EchoMark }
import ./erasing
import ./journals { Journals }
import ./partings { Partings }
import ./rides { Rides }
import ./roster { Roster }
import ./sending { SendWeek }
import ./turnings { Turnings }

table Paper | label: Str {
  journals  | "Two journals"
  roster    | "Every rider"
  turnings  | "Your turnings"
}

pub view Ending(other: Int) {
  var paper = Paper.journals

  live eraser = erasing.eraser()
  live name = hindsight.name(game.ride, game.ride.you, other)

  fn read_journal(who: Int) {
    game.pick(who)
    @paper = :journals
    Window.scroll_to("map")
  }

  fn download() {
    text = keepsake.text(game.ride, game.rides.open, other)
    Files.download(File([text], "two-journals.txt"))
  }

  <div class="ending">
    <header>
      <p class="eyebrow">"Week {game.ride.seed} · Seven days"</p>
      <h2 tabindex="-1" autofocus>"Your stretch is ridden. The fence goes on."</h2>
      <p class="tally">"You set out alone, and {game.ride.lives.size} of you came in."</p>
    </header>
    if game.rides.count() > 1 { <Rides/> }
    <Partings other={other}/>
    <div class="fates">
      <Fate title="You" class="near-side" who={game.ride.you}/>
      <Fate title={@name} class="far-side" who={other}/>
    </div>
    <tabs.Tabs
      id="papers"
      aria-label="Papers"
      items={Paper.all}
      selected={@paper}
      on.select={@paper = value}
    >
      view label(paper) { {paper.label} }
    </tabs.Tabs>
    <tabs.Panel id="papers">
      match @paper {
        :journals => <Journals other={other}/>
        :roster => <Roster other={other} on.pick={read_journal(value)}/>
        :turnings => <Turnings/>
      }
    </tabs.Panel>
    <footer>
      <button class="primary" on.click={@eraser.ask(erasing.another_week())}>
        "Ride another week"
      </button>
      <button on.click={@eraser.ask(erasing.same_week())}>"Ride this week again"</button>
      <button on.click={download()}>
        <Icon name={icons.download}/>"Keep both journals"
      </button>
      <SendWeek/>
    </footer>
  </div>
}

view Fate(title: Str, who: Int, ...section) {
  <section class="panel fate" ...>
    <h3 class="eyebrow">{title}</h3>
    <EchoMark who={who}/>
    <p>{epilogue(game.ride.lives[who])}</p>
    <Circumstances rider={game.ride.lives[who].now()} told_to={game.ride.lives[who]}/>
    if who != game.ride.you and hindsight.way_of(game.ride, who) is some((beat, option)) {
      <button on.click={game.go_back(beat, option)}>"Ride their way"</button>
    }
  </section>
}
