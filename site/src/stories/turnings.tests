import ../rules/logbook { Move, play }
import ../rules/wander { wander }

test "the stops agree with notes that were taken at the time" (seed: u32, picks: [u8; 28]) {
  var ride = Ride(seed), noted = List<(Int, Text, List<Int>)>()
  for beat, move in wander(seed, picks).moves {
    if move is :choose(taken) {
      scene = book.scenes[ride.scene() else panic("there's no scene")]
      others = [0, 1, 2, 3].filter(option => option != taken and ride.offers(option))
      noted.push((beat, "{scene.title}: {scene.options[taken].label}", others))
    } else if move is :meet(deal) and deal != :talk {
      visitor = hindsight.name(ride, ride.you, ride.visitor() else panic("nobody came"))
      words = match deal {
        :trade(gave, got) => "At the wire: Traded {gave.phrase} for {got.phrase}"
        else => "At the gate: Swapped places"
      }

      noted.push((beat, "{words} with {visitor}", []))
    }

    expect play(edit ride, move)
  }

  expect noted == stops(ride).map(
    stop => (stop.beat, "{stop.title}: {stop.taken}", stop.declined.map(choice => choice.option))
  )
}

test "the buttons are just the ways of the riders who were made, and each leads back there" {
  var picks = [u8(0); 28]
  for night in [7, 19, 27] { picks[night] = each(0, 1) }

  log = wander(30, picks)
  ride = log.replay()
  ways = stops(ride).flat_map(stop => stop.declined.map(choice => (stop.beat, choice.option)))
  expect hindsight.way_of(ride, 0) is none and ways.size == ride.lives.size - 1
  for place, (beat, option) in ways {
    expect hindsight.way_of(ride, place + 1) == (beat, option)
    back = log.gone_back(1, beat, option) else panic("that option was declined")
    expect back.replay().yours().history == ride.lives[place + 1].history[..beat + 1]
  }
}
