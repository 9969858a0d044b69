// The week's weather, and what a day of it does to a rider.
import random

import ./calendar
import ./effect { Effect, applied }
import ./kit { Scar, Thing }
import ./rider { Rider }

// `water` is what the day adds to a canteen. A rider without the `shelter` loses strength by
// `wear`, and gets the `scar`.
pub table Weather | label: Str     | shelter: Thing? | water: i8 | wear: i8 | scar: Scar? {
  clear           | "Clear"        | none            | -1        | 0        | none
  wind            | "Hard wind"    | :goggles        | -1        | 1        | none
  heat            | "White heat"   | :parasol        | -2        | 2        | none
  dust            | "Dust"         | :goggles        | -1        | 1        | :cough
  rain            | "Rain"         | :slicker        | 2         | 1        | none
  storm           | "Thunderstorm" | :slicker        | 1         | 2        | none
  frost           | "Frost"        | :blanket        | -1        | 1        | :frostbite
}

// The seed alone settles the weather, so nothing that a rider does can change it. A week begins
// clear, and has no other weather twice.
pub fn forecast(seed: u32) -> List<Weather> {
  claim result.size == calendar.days

  var order = Weather.all.list(), rng = random.stream(seed, 0)
  rng.shuffle(edit order)
  [Weather.clear] + order[..calendar.days - 1]
}

pub fn Weather.spares(self, rider: Rider) -> Bool { rider.things.has(@shelter else return true) }

pub fn Weather.parches(self, rider: Rider) -> Bool { rider.water + @water < 0 }

// The rider at the end of a day of this weather.
pub fn Weather.endured(self, rider: Rider) -> Rider {
  claim result
    == Rider { ..rider, water: result.water, strength: result.strength, scars: result.scars }
  claim if rider.water + @water < 0 { result.scars.has(:cracked_lips) }

  var effects: List<Effect> = [:water(@water)]
  if @spares(rider) {
    if not @parches(rider) { effects.push(:strength(1)) }
  } else {
    effects.push(:strength(-@wear))
    if @scar is some(scar) { effects.push(:scar(scar)) }
  }

  if @parches(rider) { effects.extend([:strength(-1), :scar(:cracked_lips)]) }
  applied(rider, effects)
}
