// What the camp says: of the day, of the two riders, of each deal, and of tomorrow.
import ../rules/calendar
import ../rules/kit { Thing }
import ../rules/life { Life }
import ../rules/rider { Gap, Rider }
import ../rules/trail
import ../rules/weather { Weather }
import ./uses { use_of }

// The two choices that a rider made on a day, as in "swam the wash, and roped the gray mule".
pub fn deeds(life: Life, day: Int) -> Text {
  life.choices().chunk(day, 2).map(choice => trail.option_of(choice).deed).join(", and ")
}

// The points that make up a difference.
pub fn gap_line(gap: Gap) -> Text {
  "Company {gap.companions}, scars {gap.scars}, pack {gap.things}, news {gap.news}, water and strength {gap.supplies}"
}

// What a trade would be, with the things that have been picked so far.
pub fn offer_line(giving: Thing?, getting: Thing?, yours: Life) -> Text {
  match (giving, getting) {
    (none, none) => "To trade, pick one thing from each pack."
    (some(gave), none) => "You'd give {gave.phrase}. Pick one of theirs."
    (none, some(got)) => "{got.label}: {use_of(got, yours).lower_ascii()}. Pick one of yours."
    (some(gave), some(got)) if gave == got => "That would change nothing."
    (some(gave), some(got)) => "Give {gave.phrase}, and get {got.phrase}."
  }
}

pub fn gate_line(day: Int) -> Text {
  if calendar.has_gate(day) {
    return "There's a gate. Take their life, and leave them yours."
  }

  for later in day..calendar.days {
    if calendar.has_gate(later) { return "There's no gate until day {later + 1}." }
  }

  panic("the last camp has a gate")
}

// What the camp says of the news that tonight's deal will pass on, whichever deal it is.
pub fn news_line(you: Rider, visitor: Rider) -> Text {
  match (you.news_for(visitor), visitor.news_for(you)) {
    (some(_), some(_)) => "Either way, you each pass on one piece of news."
    (some(_), none) => "Either way, you pass on one piece of news."
    (none, some(_)) => "Either way, they pass on one piece of news."
    (none, none) => "Neither of you has any news for the other."
  }
}

// Tomorrow's weather, and whether the rider has what keeps it off.
pub fn tomorrow_line(weather: Weather, rider: Rider) -> Text {
  tomorrow = "Tomorrow: {weather.label}."
  thing = weather.shelter else return tomorrow
  if weather.spares(rider) {
    "{tomorrow} You have {thing.phrase} for it."
  } else {
    "{tomorrow} You'll want {thing.phrase}."
  }
}
