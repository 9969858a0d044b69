// What became of a rider after the week was over.
import ../rules/kit { Thing }
import ../rules/life { Life }
import ../rules/rider { Rider }
import ../rules/trail

// The first of these that's in a rider's pack decides what they did next.
const callings: List<(Thing, Text)> = [
  (:opal, "Sold the opal, and bought a place with no fence on it at all."),
  (:fiddle, "Gave notice, and was bad at the fiddle in every town in the territory."),
  (:stones, "Took up ten acres, and waited seven years for an apricot."),
  (:letter, "Went on looking for the right moment to deliver a letter."),
  (:spyglass, "Took a job in a fire tower, and watched the fence from there."),
  (:key, "Tried a brass key in every lock for the rest of a long life."),
  (:dollar, "Put a silver dollar on a slow horse, which won."),
  (:lantern, "Kept a way station, and hung a lantern out for riders."),
]

pub fn epilogue(life: Life) -> Text {
  rider = life.now()
  legacies = life.choices().filter_map(choice => trail.option_of(choice).legacy)
  ([homecoming(rider), calling(rider)] + legacies.last_items(3)).join(" ")
}

fn homecoming(rider: Rider) -> Text {
  manner = match rider.strength {
    0..=1 => "Came in lying across the saddle"
    2..=4 => "Came in tired"
    else => "Came in whistling"
  }

  marks = if rider.scars.is_empty() {
    "without a mark"
  } else {
    "with {rider.scars.size.with_noun("scar", "scars")}"
  }

  company = rider.companions.map(friend => "{friend.phrase}").join(" and ")
  if company.is_empty() {
    "{manner}, {marks}."
  } else {
    "{manner}, {marks}, followed by {company}."
  }
}

fn calling(rider: Rider) -> Text {
  for (thing, sentence) in callings {
    if rider.things.has(thing) { return sentence }
  }

  if rider.news.has(:niece) { return "Went home to see about a niece." }
  "Slept for two days, and signed on for the next stretch of fence."
}
