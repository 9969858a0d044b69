// What the panorama shows for each screen, and the same in words.
import ./game
import ./picture/stage { Actor, Shot }
import ./rules/calendar
import ./rules/rider { Rider, outset }
import ./rules/scene { Sight }
import ./stories/book

const title_shot = Shot {
  cast: [
    Actor { rider: outset, apart: 0 },
    Actor { rider: Rider { strength: 5, things: [:parasol], companions: [:dog] }, apart: 0 },
  ],
  you: 0,
  guest: 1,
  hour: :dusk,
  weather: :clear,
}

live cast = List.filled_by(game.ride.lives.size, who => Actor {
  rider: game.ride.lives[who].now(),
  apart: game.ride.apart(who),
})

// An animal is gone from the trail once it's been dealt with, and anything else stays.
live sight: Sight? = if game.beat == game.ride.beat {
  game.ride.scene().map(scene => book.scenes[scene].sight)
} else if game.ride.yours().history[game.beat].event is :chose(choice) {
  answered = book.scenes[choice.scene].sight
  if answered is :calf | :dog | :mule | :ewes | :colt { none } else { answered }
} else {
  none
}

pub live shot: Shot = if game.screen == :title {
  title_shot
} else {
  Shot {
    cast: @cast,
    you: game.ride.you,
    halt: game.beat,
    hour: calendar.hour_of(game.beat),
    weather: game.ride.week[game.day],
    sight: @sight,
  }
}

pub live label = "You ride beside a fence, with {(@shot.cast.size - 1).with_noun("other rider", "other riders")} beyond it."
