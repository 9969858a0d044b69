// What the panorama shows for each screen, and the same in words.
import ./game
import ./picture/stage { Actor, Shot }
import ./rules/calendar
import ./rules/rider { Rider, outset }
import ./rules/scene { Sight }
import ./stories/book

const title_shot = Shot {
  cast: [
    Actor { rider: outset, apart: 0 },
    Actor { rider: Rider { strength: 5, things: [:parasol], companions: [:dog] }, apart: 0 },
  ],
  you: 0,
  guest: 1,
  hour: :dusk,
  weather: :clear,
}

live cast = List.filled_by(game.ride.lives.size, who => Actor {
  rider: game.ride.lives[who].now(),
  apart: game.ride.apart(who),
  is_echo: game.ride.echoed_ride(who) is not none,
})

live sight: Sight? = if game.event is none {
  game.ride.scene().map(scene => book.scenes[scene].sight)
} else if game.event is some(:chose(choice)) {
  book.scenes[choice.scene].sight_after(choice.option)
} else {
  none
}

live is_night = calendar.hour_of(game.beat) == :night

live trail_shot = Shot {
  cast: @cast,
  you: game.ride.you,
  guest: game.guest,
  halt: game.beat,
  hour: if @is_night and game.screen == :traveling { :dusk } else { calendar.hour_of(game.beat) },
  weather: game.ride.forecast[game.day],
  sight: @sight,
  is_camp: @is_night,
  has_gate: @is_night and calendar.has_gate(game.day),
  is_gate_open: game.event is some(:met(_, :swap)),
}

// The week ends in a clear dawn, with everyone ambling on.
live ending_shot = Shot {
  cast: @cast,
  you: game.ride.you,
  guest: game.guest,
  hour: :morning,
  weather: :clear,
}

pub live shot = match game.screen {
  :title => title_shot
  :ending => @ending_shot
  else => @trail_shot
}

pub live label = "You ride beside a fence, with {(@shot.cast.size - 1).with_noun("other rider", "other riders")} beyond it."
