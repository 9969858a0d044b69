import codec
import sha256

import ../stories/book
import ./hindsight
import ./plod { plodded }
import ./wander { wander }

test "any week can be ridden to its end, and saved, and read back" (seed: u32, picks: [u8; 28]) {
  log = wander(seed, picks)
  expect log.replay().hour() is none
  expect json.try_decode<Logbook>(json.encode(log)) == log
}

test "nobody meets a scene twice in a week" (seed: u32, picks: [u8; 28]) {
  for life in wander(seed, picks).replay().lives {
    expect Set.of(life.choices().map(choice => choice.scene)).size == 14
  }
}

test "every rider meets only what their own day and their own pack lead to" (
  seed: u32,
  picks: [u8; 28],
) {
  for life in wander(seed, picks).replay().lives {
    for beat, entry in life.history {
      :chose(choice) = entry.event else continue
      is_foul_morning = beat % 4 == 0 and entry.weather != :clear
      expect match book.scenes[choice.scene].cue {
        :weather(weather) => is_foul_morning and weather == entry.weather
        :sequel(need) => beat % 4 == 1 and need.is_met(life.before(beat))
        :chance => not is_foul_morning
      }
    }
  }
}

// These are recorded, and not worked out. If they change, so does every ride that a reader has
// saved.
test "the riders of a saved week choose as they did when it was saved" {
  ride = plodded().replay()
  expect ride.lives[1..4].map(life => life.choices().map(it => "{it.scene}.{it.option}").join(" "))
    == [
      "0.1 7.1 17.1 10.1 19.1 11.1 15.1 1.0 16.2 27.2 18.1 12.2 14.1 22.0",
      "0.2 7.3 17.2 10.2 19.2 20.2 15.2 1.0 16.1 27.1 18.2 12.1 14.0 23.1",
      "0.0 7.1 17.1 10.1 19.0 24.2 15.1 1.1 16.0 21.1 18.2 12.1 14.2 23.2",
    ]
}

test "a move that can't be made is passed over" {
  damaged = Logbook { seed: 30, moves: [:make_camp, :choose(9), :choose(1), :meet(:swap)] }
  expect damaged.replay().lives == Logbook { seed: 30, moves: [:choose(1)] }.replay().lives
}

// Every rider's circumstances after every beat, and who came each night.
fn outcomes(ride: Ride) -> Text {
  var text = "{ride.you} {json.encode(hindsight.visitors(ride))}"
  for life in ride.lives {
    for entry in life.history {
      rider = entry.after
      names = rider.things.map(it => it.name)
        + rider.scars.map(it => it.name)
        + rider.companions.map(it => it.name)
        + rider.news.map(it => it.name)
      text.add("\n{rider.water} {rider.strength} {names.join(" ")}")
    }
  }

  text
}

test "a hundred saved weeks, with trades and swaps, play back to the same riders and visitors" {
  var all = ""
  for seed in 0..u32(100) {
    var picks = [u8(0); 28]
    for beat in 0..28 { picks[beat] = u8.wrap(Int(seed) * (beat + 1) + beat / 3) }

    all.add(outcomes(wander(seed, picks).replay()))
  }

  expect codec.hex(sha256.sha256(all))
    == "bdcbee35573a75bb690d2fa3f68fce0be8a73d2cde74129b936f44e32346b52e"
}
