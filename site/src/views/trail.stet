// The day's riding: a scene, what came of it, and the way to the next.
import browser

import ../game
import ../rules/calendar
import ../rules/hindsight
import ../rules/scene { Option }
import ../stories/book
import ../stories/earlier_rides
import ../stories/journal
import ../stories/labels
import ../stories/partings
import ./belongings { Changes, Circumstances }

pub view Trail() {
  <div class="trail">
    match game.screen {
      :scene => if game.ride.scene() is some(index) { <Encounter index={index}/> }
      :aftermath => <Aftermath beat={game.beat}/>
      else => <Traveling/>
    }
    <aside class="panel" aria-label="What you have">
      <Circumstances rider={game.ride.yours().now()} told_to={game.ride.yours()}/>
    </aside>
  </div>
}

pub view When() {
  <p class="eyebrow">
    "Day {game.day + 1} · {calendar.hour_of(game.beat).name} · {game.ride.forecast[game.day].label}"
  </p>
}

view Traveling() {
  <section class="story">
    <When/>
    <p class="traveling">
      if game.ride.hour() == :night { "Looking for a place to camp…" } else { "Riding the wire…" }
    </p>
  </section>
}

view Encounter(index: Int) {
  live scene = book.scenes[index]

  <section class="story">
    <When/>
    <h2 tabindex="-1" autofocus>{@scene.title}</h2>
    <p class="text">{@scene.text_for(game.ride.yours().now())}</p>
    <div class="options" role="group" aria-label="What do you do?">
      for number, option in @scene.options key number { <Choice number={number} option={option}/> }
    </div>
  </section>
}

view Choice(number: Int, option: Option) {
  live is_open = game.ride.offers(number)

  <button
    class="plain option"
    aria-label={option.label}
    aria-describedby="need-{number}"
    disabled={not @is_open}
    on.click={game.make(:choose(number))}
  >
    <kbd class="wide-only">{number + 1}</kbd>
    <span>{option.label}</span>
    <small id="need-{number}">
      if game.ride.took_before(number) and game.ride.origin() is some(turning) {
        <em class="before">"you took this in ride {turning.from}"</em>
      }

      if labels.for_need(option.needs) is some(need) {
        if @is_open { "with {need}" } else { "needs {need}" }
      }
    </small>
  </button>
}

// In pixels, the room for the day and the hour above an entry.
const headroom = 48.0

// Scrolls to an entry's start, unless all of it is on the screen already.
fn bring_into_view(entry: Element) {
  // Going back scrolls to the top of the page, and that has to come first.
  await next_draw()
  (box, screen) = (entry.get_bounding_client_rect(), F64(window.inner_height))
  if box.top >= 0.0 and box.bottom <= screen { return }
  margin = ((screen - box.height) / 2.0).clamp(0.0, headroom)
  window.scroll_by(top: (box.top - margin).floor())
}

view Aftermath(beat: Int) {
  live new_riders = partings.new_riders_line(game.ride, beat)

  <section class="story">
    <When/>
    <p class="entry" id="entry" on.mount={await bring_into_view(element)}>
      {journal.line(game.ride, game.ride.you, beat)}
    </p>
    <Changes effects={hindsight.changes_at(game.ride.yours(), beat)}/>
    if @new_riders is some(sentence) { <p class="declined">{sentence}</p> }
    if earlier_rides.echo_line(game.ride, beat) is some(sentence) {
      <p class="echo-line">{sentence}</p>
    }
    if game.ride.yours().history[beat].event is :met(other, :swap) {
      <p class="declined">
        "You are now {hindsight.name(game.ride, other, game.ride.you)}, with that pack, those scars and that journal."
      </p>
    }

    // With `autofocus`, the page would scroll to this and away from the entry.
    <button
      class="primary"
      aria-describedby="entry"
      on.mount={element.focus(prevent_scroll: true)}
      on.click={game.ride_on()}
    >
      match game.ride.hour() {
        some(:dusk) => "Make camp"
        some(:morning) => "Break camp"
        none => "Ride in"
        else => "Ride on"
      }
    </button>
  </section>
}
