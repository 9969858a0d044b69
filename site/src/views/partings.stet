// The map, on which a click picks a rider.
import browser

import ../game
import ../picture/chart { Chart }
import ../picture/map
import ../picture/pen { fit }
import ../picture/stage { Spot }
import ../rules/hindsight
import ../stories/partings
import ./taps

pub view Partings(other: Int) {
  var size = (0.0, 0.0)
  var pointer: Spot? = none

  live chart = Chart(game.ride, @size.0, @size.1)
  live chosen = other

  // This is who a click would pick.
  live hovered = if @pointer is some(spot) { rider_at(spot) } else { none }

  fn watch(canvas: HTMLCanvasElement) {
    ResizeObserver(_ => @size = (F64(canvas.client_width), F64(canvas.client_height)))
      .observe(canvas)
  }

  fn rider_at(spot: Spot) -> Int? { @chart.rider_near(spot, game.ride.you, @chosen) }

  fn introduce(who: Int) -> Text { "That's {hindsight.name(game.ride, game.ride.you, who)}." }

  fn pick_at(event: PointerEvent) {
    who = rider_at(spot_of(event)) else return
    game.pick(who)
    if event.touch or event.pen { taps.show(document.element("canvas#map"), introduce(who)) }
  }

  task paint {
    restart on @chart, @chosen, @hovered

    await next_draw()
    canvas = document.element("canvas#map")
    pen = canvas.get_context("2d") else return
    _ = fit(canvas, pen)
    map.draw(pen, @chart, game.ride, @chosen, @hovered)
  }

  <figure>
    <div role="presentation" on.click={pick_at(event)}>
      <canvas
        id="map"
        role="img"
        aria-label="A map of every rider's trail. {partings.parting_line(game.ride.yours(), game.ride.lives[other])}"
        class.pointing={@hovered is not none}
        on.mount={watch(element)}
        on.pointermove={@pointer = spot_of(event)}
        on.pointerleave={@pointer = none}
      ></canvas>
    </div>
    <figcaption>
      <span>
        "The farther a trail strays, the less that life was like yours that day. Dotted lines are the night's visitors."
        if hindsight.has_swapped(game.ride) {
          " The dashes are the way you rode, and the amber trail is the life you ended in."
        }

        if game.ride.echoes.any((who, _) => who != game.ride.you) {
          " A red trail that ends in a ring is one who rides as you did before."
        }
      </span>
      <em>
        if @hovered is some(who) { {introduce(who)} } else { "Pick any trail to read its journal." }
      </em>
    </figcaption>
  </figure>
}

fn spot_of(event: PointerEvent) -> Spot { Spot { x: event.x, y: event.y } }
