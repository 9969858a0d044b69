// The night's meeting: two riders side by side, and what can be done at the wire.
import ../game
import ../rules/hindsight
import ../rules/kit { Thing }
import ../rules/life { Deal }
import ../rules/rider { gap }
import ../stories/camp
import ../stories/journal
import ../stories/partings
import ./belongings { Changes, Circumstances }
import ./echoes { EchoMark }
import ./trail { When }

pub view Camp(visitor: Int) {
  var your_pick: Int? = none
  var their_pick: Int? = none

  live yours = game.ride.yours()
  live theirs = game.ride.lives[visitor]
  live giving = @your_pick.map(place => @yours.now().things[place])
  live getting = @their_pick.map(place => @theirs.now().things[place])
  live points = gap(@yours.now(), @theirs.now())

  <section class="camp">
    <header>
      <When/>
      <h2 tabindex="-1" autofocus>
        "At the wire is " <em>{hindsight.name(game.ride, game.ride.you, visitor)}</em>
      </h2>
      <EchoMark who={visitor}/>
      <p class="why">
        "{partings.parting_line(@yours, @theirs)} "
        "Of the {game.ride.lives.size - 1} riders out there, none is farther from you tonight: "
        <span class="apart" tabindex="0" data-tip={camp.gap_line(@points)}>
          "{@points.total()} apart"
        </span>
        "."
      </p>
    </header>
    <Side
      title="You"
      class="near-side"
      who={game.ride.you}
      other={visitor}
      picked={edit @your_pick}
    />
    <Deals visitor={visitor} giving={@giving} getting={@getting}/>
    <Side
      title="The other you"
      class="far-side"
      who={visitor}
      other={game.ride.you}
      picked={edit @their_pick}
    />
  </section>
}

view Side(title: Str, who: Int, other: Int, edit picked: Int?, ...section) {
  live life = game.ride.lives[who]
  live dusk = game.ride.beat - 1

  <section class="panel side" aria-label={title} ...>
    <div class="title">
      <h3 class="eyebrow">{title}</h3>
      if who != game.ride.you {
        <button class="link" on.click={game.open_journal()}>"Read their journal"</button>
      }
    </div>
    <p class="today">
      "Today {if who == game.ride.you { "you" } else { "they" }} {camp.deeds(@life, game.day)}."
    </p>
    <div class="dusk">
      <p>"“{journal.line(game.ride, who, @dusk)}”"</p>
      <Changes effects={hindsight.changes_at(@life, @dusk)}/>
    </div>
    <Circumstances
      rider={@life.now()}
      told_to={game.ride.yours()}
      beside={game.ride.lives[other].now()}
      picked={@picked}
      on.pick={@picked = if @picked == value { none } else { value }}
    />
  </section>
}

view Deals(visitor: Int, giving: Thing?, getting: Thing?) {
  live trade: Deal? = if (giving, getting) is (some(gave), some(got)) {
    :trade(gave, got)
  } else {
    none
  }

  <div class="deals">
    <p class="offer" role="status">{camp.offer_line(giving, getting, game.ride.yours())}</p>
    <button
      class="primary"
      disabled={@trade is not some(deal) or not game.ride.permits(deal)}
      on.click={if @trade is some(deal) { game.make(:meet(deal)) }}
    >
      "Trade"
    </button>
    <button
      disabled={not game.ride.permits(:swap)}
      aria-describedby="gate"
      on.click={game.make(:meet(:swap))}
    >
      "Swap places"
    </button>
    <small id="gate">{camp.gate_line(game.day)}</small>
    <button on.click={game.make(:meet(:talk))}>"Just talk"</button>
    <small>{camp.news_line(game.ride.yours().now(), game.ride.lives[visitor].now())}</small>
    if game.ride.forecast.get(game.day + 1) is some(weather) {
      <p class="tomorrow">{camp.tomorrow_line(weather, game.ride.yours().now())}</p>
    }
  </div>
}
