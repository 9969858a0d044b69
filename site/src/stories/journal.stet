// A rider's journal: the heading of each day, and an entry for each beat.
import ../rules/calendar
import ../rules/hindsight
import ../rules/life { Deal }
import ../rules/ride { Ride }
import ../rules/rider { Rider }
import ../rules/scene { Option }
import ../rules/trail
import ../rules/weather { Weather }

// These two have a line for each night of the week.
const lonely_nights: [Text; 7] = [
  "Camped alone. There was a fire a long way off, across the wire.",
  "Camped alone. Counted the fires across the wire, and there were more.",
  "Camped alone. Somebody far off coughed just the way I do.",
  "Camped alone, and lay awake going over the week.",
  "Camped alone. Heard my own laugh, a mile down the fence.",
  "Camped alone. Left the coffee on, in case.",
  "Camped alone. So many fires tonight that it looked like a town.",
]

const talks: [Text; 7] = [
  "We talked until the fires were low, and each kept our own.",
  "We both started to speak at once, several times.",
  "We compared boots. Nothing crossed the wire but talk.",
  "Each of us thought that the other looked tired.",
  "We told the same story about father, and disagreed on the ending.",
  "Neither of us asked who had it better.",
  "We shook hands between the strands, and each went back to our own fire.",
]

pub fn heading(ride: Ride, day: Int) -> Text { "Day {day + 1} · {ride.forecast[day].label}" }

// The beats of a day that have passed.
pub fn beats_of(ride: Ride, day: Int) -> List<Int> {
  first = day * calendar.beats_a_day
  List.filled_by((ride.beat - first).clamp(0, calendar.beats_a_day), hour => first + hour)
}

// What rider `who` wrote about a beat.
pub fn line(ride: Ride, who: Int, beat: Int) -> Text {
  life = ride.lives[who]
  entry = life.history[beat]
  match entry.event {
    :chose(choice) => choice_line(trail.option_of(choice), life.before(beat))
    :endured => dusk_line(entry.weather, life.before(beat))
    :slept => lonely_nights[calendar.day_of(beat)]
    :met(other, deal) =>
      "Met {hindsight.name(ride, who, other)}. {deal_line(deal, calendar.day_of(beat))}"
  }
}

// `rider` is as they were just before the choice. An option gives no second of a thing.
fn choice_line(option: Option, rider: Rider) -> Text {
  var held = List<Text>()
  for effect in option.effects {
    if effect is :gain(thing) and rider.things.has(thing) { held.push(thing.phrase) }
  }

  story = option.story_for(rider)
  if held.is_empty() { story } else { "{story} I had {held.join(" and ")} already." }
}

fn dusk_line(weather: Weather, rider: Rider) -> Text {
  day = weather_line(weather, weather.spares(rider))
  if weather.parches(rider) { "{day} Ran out of water." } else { day }
}

table weather_line(weather: Weather, is_spared: Bool) -> Str {
  :clear | _     => "A clear day, and an easy one."
  :wind  | true  => "Wind all day. Watched it go by through my goggles."
  :wind  | false => "Wind all day, and most of it in my eyes."
  :heat  | true  => "White heat. Rode under the parasol like a duchess."
  :heat  | false => "White heat, and no shade but the wire's."
  :dust  | true  => "Dust till sundown. The goggles held."
  :dust  | false => "Dust till sundown. Breathed a good deal of somebody's farm."
  :rain  | true  => "Rain. Set my hat out to fill, and sat dry in the slicker."
  :rain  | false => "Rain. Everything I own is full of it."
  :storm | true  => "Thunder and hail, which rang on the slicker."
  :storm | false => "Thunder and hail, and nothing to put between me and it."
  :frost | true  => "Hard frost. Thanked the blanket out loud."
  :frost | false => "Hard frost, and no blanket."
}

fn deal_line(deal: Deal, day: Int) -> Text {
  match deal {
    :talk => talks[day]
    :trade(gave, got) => "Passed {gave.phrase} over the wire, and got {got.phrase} back."
    :swap => "We opened the gate and changed places. The handwriting from here on is much the same."
  }
}
