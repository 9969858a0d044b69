// Puts a life into words.
import ../rules/calendar
import ../rules/effect { Effect, changes }
import ../rules/hindsight
import ../rules/life { Deal, Life }
import ../rules/ride { Ride }
import ../rules/rider { Gap, Rider }
import ../rules/scene { Need, Option }
import ../rules/trail
import ../rules/turning { Turning }
import ../rules/weather { Weather }
import ./book
import ./epilogue { epilogue }

// These two have a line for each night of the week.
const lonely_nights: [Text; 7] = [
  "Camped alone. There was a fire a long way off, across the wire.",
  "Camped alone. Counted the fires across the wire, and there were more.",
  "Camped alone. Somebody far off coughed just the way I do.",
  "Camped alone, and lay awake going over the week.",
  "Camped alone. Heard my own laugh, a mile down the fence.",
  "Camped alone. Left the coffee on, in case.",
  "Camped alone. So many fires tonight that it looked like a town.",
]

const talks: [Text; 7] = [
  "We talked until the fires were low, and each kept our own.",
  "We both started to speak at once, several times.",
  "We compared boots. Nothing crossed the wire but talk.",
  "Each of us thought that the other looked tired.",
  "We told the same story about father, and disagreed on the ending.",
  "Neither of us asked who had it better.",
  "We shook hands between the strands, and each went back to our own fire.",
]

pub fn heading(ride: Ride, day: Int) -> Text { "Day {day + 1} · {ride.week[day].label}" }

// The beats of a day that have passed.
pub fn beats_of(ride: Ride, day: Int) -> List<Int> {
  first = day * calendar.beats_a_day
  List.filled_by((ride.beat - first).clamp(0, calendar.beats_a_day), hour => first + hour)
}

// What rider `who` wrote about a beat.
pub fn line(ride: Ride, who: Int, beat: Int) -> Text {
  life = ride.lives[who]
  entry = life.history[beat]
  match entry.event {
    :chose(choice) => choice_line(trail.option_of(choice), life.before(beat))
    :endured => dusk_line(entry.weather, life.before(beat))
    :slept => lonely_nights[calendar.day_of(beat)]
    :met(other, deal) =>
      "Met {hindsight.name(ride, who, other)}. {deal_line(deal, calendar.day_of(beat))}"
  }
}

// Your journal and another rider's as plain text, each with its epilogue. `number` is the ride's.
pub fn keepsake(ride: Ride, number: Int, other: Int) -> Text {
  var head = "ACROSS THE LONG FENCE"
  if ride.origin() is some(turning) { head.add("\n\nRide {number}. {origin_line(turning)}") }
  var title = "The journal of {hindsight.name(ride, ride.you, other)}"
  if echo_mark(ride, other) is some(mark) { title.add(", {mark}") }
  [
    head,
    parting_line(ride.yours(), ride.lives[other]),
    whole(ride, ride.you, "Your journal"),
    whole(ride, other, title),
  ].join("\n\n") + "\n"
}

fn whole(ride: Ride, who: Int, title: Str) -> Text {
  var text = "== {title} =="
  for day in 0..calendar.days {
    text.add("\n\n{heading(ride, day)}")
    for beat in beats_of(ride, day) { text.add("\n{line(ride, who, beat)}") }
  }

  "{text}\n\nAfterward\n{epilogue(ride.lives[who])}"
}

// What a beat did to a rider.
pub fn effects(life: Life, beat: Int) -> List<Effect> {
  changes(life.before(beat), life.before(beat + 1))
}

// Tells of the riders that the reader's choice at this beat made, if it was a choice.
pub fn declined(ride: Ride, beat: Int) -> Text? {
  var names = List<Text>()
  for who in 0..ride.lives.size {
    if hindsight.birth(ride, who) == beat { names.push(hindsight.name(ride, ride.you, who)) }
  }

  if names.is_empty() { return none }
  verb = if names.size == 1 { "rides" } else { "ride" }
  "Across the wire {verb} {names.join(", and ")}."
}

// What's added to the name of a rider who repeats an earlier ride.
pub fn echo_mark(ride: Ride, who: Int) -> Text? { "as you rode in ride {try ride.repeats(who)}" }

// What the newest of those riders chose at this beat, if it's after their turning and their life
// isn't the reader's.
pub fn echo_line(ride: Ride, beat: Int) -> Text? {
  (who, turning) = (try ride.newest_echo(), try ride.origin())
  if who == ride.you or beat <= turning.beat { return none }
  :chose(choice) = ride.lives[who].history[beat].event else return none

  // A name in two parts needs a comma at each end of the second.
  var known_for = try hindsight.known_for(ride, ride.you, who)
  if known_for.has(',') { known_for.add(",") }
  done = "The one who {known_for} {trail.option_of(choice).deed}"
  if turning.chosen_at(beat) == choice {
    "{done}, as you did before."
  } else {
    "{done}, which isn't what you did at this hour before."
  }
}

// Where two lives parted, from the side of `ours`.
pub fn parting_line(ours: Life, theirs: Life) -> Text {
  claim hindsight.parting(ours, theirs) is some(fork)
    and result
      == "You were one person until the {calendar.hour_of(fork.beat).name} of day {fork.beat / 4 + 1}, when you {trail.option_of(fork.ours).deed}."

  parting = hindsight.parting(ours, theirs) else panic("any two riders have parted")
  "You were one person until the {calendar.hour_of(parting.beat).name} of day {parting.day()}, when you {trail.option_of(parting.ours).deed}."
}

// The ride and the turning that a later ride came from. A damaged save may not have the scene.
pub fn origin_line(turning: Turning) -> Text {
  if turning.chosen_at(turning.beat) is some(before)
      and book.scenes.get(before.scene) is some(scene)
      and scene.options.get(turning.option) is some(option) {
    (hour, day) = (calendar.hour_of(turning.beat), calendar.day_of(turning.beat) + 1)
    "From ride {turning.from}, at “{scene.title}” on the {hour.name} of day {day}, where you {option.deed}."
  } else {
    "From ride {turning.from}."
  }
}

// The two choices that a rider made on a day, as in "swam the wash, and roped the gray mule".
pub fn deeds(life: Life, day: Int) -> Text {
  life.choices().chunk(day, 2).map(choice => trail.option_of(choice).deed).join(", and ")
}

pub fn gap_line(gap: Gap) -> Text {
  "Company {gap.companions}, scars {gap.scars}, pack {gap.things}, news {gap.news}, water and strength {gap.supplies}"
}

// What the camp says of the news that tonight's deal will pass on, whichever deal it is.
pub fn news_line(you: Rider, visitor: Rider) -> Text {
  match (you.news_for(visitor), visitor.news_for(you)) {
    (some(_), some(_)) => "Either way, you each pass on one piece of news."
    (some(_), none) => "Either way, you pass on one piece of news."
    (none, some(_)) => "Either way, they pass on one piece of news."
    (none, none) => "Neither of you has any news for the other."
  }
}

// `rider` is as they were just before the choice. An option gives no second of a thing.
fn choice_line(option: Option, rider: Rider) -> Text {
  var held = List<Text>()
  for effect in option.effects {
    if effect is :gain(thing) and rider.things.has(thing) { held.push(thing.phrase) }
  }

  story = option.story_for(rider)
  if held.is_empty() { story } else { "{story} I had {held.join(" and ")} already." }
}

fn dusk_line(weather: Weather, rider: Rider) -> Text {
  day = weather_line(weather, weather.spares(rider))
  if weather.parches(rider) { "{day} Ran out of water." } else { day }
}

table weather_line(weather: Weather, is_spared: Bool) -> Str {
  :clear | _     => "A clear day, and an easy one."
  :wind  | true  => "Wind all day. Watched it go by through my goggles."
  :wind  | false => "Wind all day, and most of it in my eyes."
  :heat  | true  => "White heat. Rode under the parasol like a duchess."
  :heat  | false => "White heat, and no shade but the wire's."
  :dust  | true  => "Dust till sundown. The goggles held."
  :dust  | false => "Dust till sundown. Breathed a good deal of somebody's farm."
  :rain  | true  => "Rain. Set my hat out to fill, and sat dry in the slicker."
  :rain  | false => "Rain. Everything I own is full of it."
  :storm | true  => "Thunder and hail, which rang on the slicker."
  :storm | false => "Thunder and hail, and nothing to put between me and it."
  :frost | true  => "Hard frost. Thanked the blanket out loud."
  :frost | false => "Hard frost, and no blanket."
}

fn deal_line(deal: Deal, day: Int) -> Text {
  match deal {
    :talk => talks[day]
    :trade(gave, got) => "Passed {gave.phrase} over the wire, and got {got.phrase} back."
    :swap => "We opened the gate and changed places. The handwriting from here on is much the same."
  }
}

pub fn effect_label(effect: Effect) -> Text {
  match effect {
    :gain(thing) => "+ {thing.label}"
    :lose(thing) => "− {thing.label}"
    :scar(scar) => "Scar: {scar.label}"
    :join(friend) => "{friend.label} joins"
    :leave(friend) => "{friend.label} leaves"
    :hear(item) => "News: {item.told}"
    :water(amount) => "{signed(amount)} water"
    :strength(amount) => "{signed(amount)} strength"
  }
}

fn signed(amount: Int) -> Text {
  if amount < 0 { "−{-amount}" } else { "+{amount}" }
}

// The words that follow "Needs".
pub fn need_label(need: Need) -> Text? {
  match need {
    :nothing => none
    :thing(thing) => "{thing.phrase}"
    :companion(friend) => "{friend.phrase}"
    :news(_) => "the right news"
    :water(amount) => "{amount} water"
    :strength(amount) => "{amount} strength"
  }
}
