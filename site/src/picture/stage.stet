// A shot says what the picture should show, and the stage moves toward that a frame at a time.
import ../rules/calendar { Hour }
import ../rules/rider { Rider }
import ../rules/scene { Sight }
import ../rules/weather { Weather }
import ./camera { fence_line, horizon, scale_at, trail_line }
import ./color { mix }
import ./land { Gate, post_spacing }
import ./light { Light, light_for }
import ./pen { scatter }

// How long the ride from one halt to the next takes.
pub const leg_time = 2400ms
const leg_length = 400.0
const trot = 200.0
const amble = 85.0

pub data Actor { rider: Rider, apart: Int, is_echo: Bool = false }

pub data Shot {
  cast: List<Actor>,
  you: Int,

  // The rider who comes right up to the wire.
  guest: Int? = none,

  // Whenever this changes, everyone rides a leg and stops. While it's none, they amble on.
  halt: Int? = none,
  hour: Hour,
  weather: Weather,
  sight: Sight? = none,
  is_camp: Bool = false,
  has_gate: Bool = false,
  is_gate_open: Bool = false,
}

pub data Spot { x: F64, y: F64 }

// Where a rider belongs. The more another's life differs from yours, the farther off they ride.
pub fn Shot.spot(self, who: Int, reach: F64) -> Spot {
  if who == @you {
    return Spot { x: -62.0, y: trail_line - if @is_camp { 10.0 } else { 0.0 } }
  }

  if who == @guest { return Spot { x: 72.0, y: fence_line - 9.0 } }

  nearness = 1.0 / (1.0 + F64(@cast[who].apart) / 12.0)
  side = if who % 2 == 0 { -1.0 } else { 1.0 }
  across = 0.14 + 0.8 * (F64(who / 2) * 0.618 + 0.25).floor_mod(1.0)
  Spot { x: side * across * reach, y: mix(horizon + 2.0, fence_line - 16.0, nearness) }
}

// A sight that's on the stage, at the halt whose scroll is `at`.
pub data Prop { sight: Sight, at: F64, opacity: F64 }

// `spots` has a place for each of the cast. `goal` is the scroll at which they'll next stop.
pub data Stage {
  light: Light,
  spots: List<Spot> = [],
  halt: Int?,
  seconds: F64 = 0.0,
  scroll: F64 = 0.0,
  goal: F64 = 0.0,
  speed: F64 = 0.0,
  steps: F64 = 0.0,
  prop: Prop? = none,
  gate: Gate? = none,
}

pub fn Stage.new(shot: Shot, reach: F64) -> Stage {
  goal = halt_after(0.0)
  Stage {
    light: light_for(shot.hour, shot.weather),
    spots: List.filled_by(shot.cast.size, who => shot.spot(who, reach)),
    halt: shot.halt,
    scroll: goal,
    goal,
    prop: shot.sight.map(sight => Prop { sight, at: goal, opacity: 1.0 }),
    gate: if shot.has_gate {
      Gate { post: post_at(goal), swing: if shot.is_gate_open { 1.0 } else { 0.0 } }
    } else {
      none
    },
  }
}

// A halt always has a span of fence in the middle of the picture, which is where a gate goes.
fn halt_after(scroll: F64) -> F64 {
  span = post_spacing / scale_at(fence_line)
  (((scroll + leg_length) / span - 0.5).round() + 0.5) * span
}

// The post just left of the middle of the picture.
fn post_at(scroll: F64) -> Int {
  (scroll * scale_at(fence_line) / post_spacing).floor().to_int_clamped()
}

pub fn Stage.has_stopped(self) -> Bool { @halt is not none and @goal - @scroll < 6.0 }

pub fn Stage.advance(edit self, shot: Shot, reach: F64, elapsed: F64) {
  if shot.halt != @halt { (@halt, @goal) = (shot.halt, halt_after(@scroll)) }
  @speed = if @halt is none { amble } else { min(trot, (@goal - @scroll) * 5.0) }
  @scroll += @speed * elapsed
  @steps += @speed.sqrt() * elapsed * 0.7
  @seconds += elapsed
  @light = @light.toward(light_for(shot.hour, shot.weather), elapsed * 1.6)
  @move_riders(shot, reach, elapsed)
  @change_prop(shot, elapsed)

  // A gate stays in the fence after the riders have gone on.
  if shot.has_gate {
    swing = mix(@gate?.swing else 0.0, if shot.is_gate_open { 1.0 } else { 0.0 }, elapsed * 5.0)
    @gate = Gate { post: post_at(@goal), swing }
  }
}

// The last sight fades away before the next one fades in. One that changes where it stands, as the
// tree does when the crow leaves it, changes at once.
fn Stage.change_prop(edit self, shot: Shot, elapsed: F64) {
  prop = @prop else {
    @prop = shot.sight.map(sight => Prop { sight, at: @goal, opacity: 0.0 })
    return
  }

  wanted = if prop.at == @goal { shot.sight } else { none }
  opacity = min(prop.opacity + elapsed * if wanted is none { -2.0 } else { 2.0 }, 1.0)
  @prop = if opacity < 0.0 { none } else { Prop { ..prop, sight: wanted else prop.sight, opacity } }
}

fn Stage.move_riders(edit self, shot: Shot, reach: F64, elapsed: F64) {
  // A new rider sets out from where you are, and drifts through the wire.
  @spots.truncate(shot.cast.size)
  while @spots.size < shot.cast.size { @spots.push(shot.spot(shot.you, reach)) }
  for who in 0..@spots.size {
    (from, to) = (@spots[who], shot.spot(who, reach))
    ease = elapsed * (1.0 + 0.6 * scatter(who, 11))
    @spots[who] = Spot { x: mix(from.x, to.x, ease), y: mix(from.y, to.y, ease) }
  }
}
