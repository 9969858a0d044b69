import ../rules/effect { applied }
import ../rules/kit { Companion, News, Thing }
import ../rules/logbook { Logbook, Move, play }
import ../rules/plod { plod, plodded }
import ../rules/scene { Option, Scene }
import ../rules/wander { wander }
import ./book
import ./labels

test "a trade reads from each rider's own side" {
  moves: List<Move> = [:choose(1), :choose(0), :make_camp, :meet(:trade(:watch, :rope))]
  ride = Logbook { seed: 30, moves }.replay()
  expect line(ride, 0, 3).ends_with("Passed father's watch over the wire, and got a rope back.")
  expect hindsight.changes_at(ride.lives[0], 3).first_items(2).map(labels.for_effect)
    == ["+ Rope", "− Father's watch"]

  visitor = hindsight.visitors(ride)[0]
  expect line(ride, visitor, 3)
    == "Met the one who wrestled the calf free. Passed a rope over the wire, and got father's watch back."
}

const swap_words =
  "We opened the gate and changed places. The handwriting from here on is much the same."

test "a swap is in both journals, and doesn't read like a night of talk" {
  (deal, words) =
    each((Deal.swap, swap_words), (Deal.talk, "We both started to speak at once, several times."))
  ride = Logbook { seed: 30, moves: plod(7) + [:meet(deal)] }.replay()
  expect line(ride, 0, 7) == "Met the one who went for the calf's owner. {words}"
  expect line(ride, 2, 7) == "Met the one who cut the wire for the calf. {words}"
  expect line(ride, 1, 7) == "Camped alone. Counted the fires across the wire, and there were more."
}

// What a rider should write of a night, going by the ride as it was before the deal.
fn night_line(ride: Ride, who: Int, deal: Deal) -> Text {
  (day, visitor) = (ride.beat / 4, ride.visitor() else panic("nobody came"))
  if who != ride.you and who != visitor { return lonely_nights[day] }

  words: Text = match deal {
    :talk => talks[day]
    :swap => swap_words
    :trade(yours, theirs) if who == ride.you =>
      "Passed {yours.phrase} over the wire, and got {theirs.phrase} back."
    :trade(yours, theirs) => "Passed {theirs.phrase} over the wire, and got {yours.phrase} back."
  }

  other = if who == visitor { ride.you } else { visitor }
  "Met {hindsight.name(ride, who, other)}. {words}"
}

test "at the end of any week, every journal tells each night as it happened" (
  seed: u32,
  picks: [u8; 28],
) {
  log = wander(seed, picks)
  ended = log.replay()
  var ride = Ride(seed)
  for beat, move in log.moves {
    if move is :meet(deal) {
      for who in 0..ride.lives.size { expect line(ended, who, beat) == night_line(ride, who, deal) }
    }

    expect play(edit ride, move)
  }
}

test "any rider's journal is yours word for word until the parting, and differs there" (
  seed: u32,
  picks: [u8; 28],
) {
  ride = wander(seed, picks).replay()
  for who, life in ride.lives {
    if who == ride.you { continue }
    parting = hindsight.parting(ride.yours(), life) else panic("they never parted")
    for beat in 0..parting.beat { expect line(ride, who, beat) == line(ride, ride.you, beat) }
    expect line(ride, who, parting.beat) != line(ride, ride.you, parting.beat)
  }
}

test "each journal names the other from its own writer's side" {
  ride = plodded(beat: 16, swaps: [2]).replay()
  visitor = hindsight.visitors(ride)[3]
  expect line(ride, ride.you, 15).starts_with(
    "Met the one who cut the wire for the calf, and on day 1 walked so the postman could ride. "
  )
  expect line(ride, visitor, 15).starts_with("Met the one who went for the calf's owner. ")
}

// A choice that some rider made, with what they had just before it and what they wrote.
data Told { scene: Scene, option: Option, before: Rider, after: Rider, entry: Text }

fn all_told(ride: Ride) -> List<Told> {
  var found = List<Told>()
  for who, life in ride.lives {
    for beat, entry in life.history {
      :chose(choice) = entry.event else continue
      found.push(Told {
        scene: book.scenes[choice.scene],
        option: trail.option_of(choice),
        before: life.before(beat),
        after: entry.after,
        entry: line(ride, who, beat),
      })
    }
  }

  found
}

test "an entry speaks of a second animal just when its rider had the first" (
  seed: u32,
  picks: [u8; 28],
) {
  for told in all_told(wander(seed, picks).replay()) {
    for friend in Companion.all {
      would_join = told.option.effects.has(:join(friend))
      is_met = would_join or told.scene.sight.name == friend.name
      has_one = told.before.companions.has(friend)
      is_second = ["second", "second gray", "second yellow"].any(
        it => told.entry.contains("{it} {friend.name}")
      )
      expect is_second == (is_met and has_one)
      if would_join { expect told.entry.contains("didn't stay") == has_one }
    }
  }
}

test "an entry ends by naming just the things that were given and never reached the pack" (
  seed: u32,
  picks: [u8; 28],
) {
  for told in all_told(wander(seed, picks).replay()) {
    missed = Thing.all.filter(
      it => told.option.effects.has(:gain(it)) and told.after.count(it) == told.before.count(it)
    )
    expect told.entry.ends_with(" already.") == not missed.is_empty()
    if missed.is_empty() { continue }
    last_sentence = told.entry.split_text(". ").list().last() else panic("it has a sentence")
    expect Thing.all.filter(it => last_sentence.contains(it.phrase)) == missed
  }
}

test "an entry names each thing that the rider had already" {
  option = book.scenes
      .flat_map(scene => scene.options)
      .first_where(it => it.deed == "went through the mule's pack")
    else panic("there's such an option")
  expect choice_line(option, Rider {
    things: [:peaches, :rope, :slicker, :peaches],
    companions: [:mule],
  })
    == "Found a slicker and a can of peaches on a second mule. That mule found my nose. I had an oilskin slicker and a can of peaches already."
}

test "with any amount of water, just the cards, the stones, the fire and the seep are retold" {
  water = each(0..=6)
  for option in book.scenes.flat_map(scene => scene.options) {
    entry = choice_line(option, Rider { water })
    if option.deed == "cut cards with the peddler" and water < 2 {
      expect entry.contains("on a bluff") and not entry.contains("lost twice")
    } else if option.deed == "planted the apricot stones" and water == 0 {
      expect entry.contains("without a drink") and not entry.contains("gave them")
    } else if option.deed == "beat out the grass fire" and water < 3 {
      expect entry.contains("spared me what water") and entry.ends_with("found me a slicker.")
    } else if option.deed == "dug out the seep" and water < 3 {
      expect entry.contains("less than I had room for") and entry.contains("color in the gravel")
    } else {
      expect entry == option.story
    }
  }
}

// Every entry for a choice or a dusk that this rider could write, and the rider that it leaves.
fn possible_entries(rider: Rider) -> List<(Text, Rider)> {
  var found = Weather.all.map(weather => (dusk_line(weather, rider), weather.endured(rider)))
  for scene in book.scenes {
    if scene.cue is :sequel(need) and not need.is_met(rider) { continue }
    for option in scene.options.filter(it => it.needs.is_met(rider)) {
      found.push((choice_line(option, rider), applied(rider, option.effects)))
    }
  }

  found
}

// Any talk of filling counts, unless it's known to be about something else.
fn tells_of_full_canteen(entry: Str) -> Bool {
  var words = entry.lower_ascii()
  for other in [
    "filled a well",
    "filled two bottles",
    "position was filled",
    "hat out to fill",
    "is full of it",
  ] {
    words = words.replace(other, "")
  }

  ["fill", "full", "brim", "topped up", "all the water"].any(it => words.contains(it))
}

test "an entry tells of a full canteen only if it leaves its rider with one" (someone: Rider) {
  // The second rider can take every option.
  equipped = Rider {
    ..someone,
    strength: 6,
    things: Thing.all,
    companions: Companion.all,
    news: News.all,
  }

  for rider in [someone, equipped] {
    for water in 0..=6 {
      for (entry, after) in possible_entries(Rider { ..rider, water }) {
        if tells_of_full_canteen(entry) { expect (entry, after.water) == (entry, 6) }
      }
    }
  }
}

// Words that say whether their writer is left with a thing.
const pack_words: List<(Text, Thing, Bool)> = [
  ("tell time by the sun", :watch, false),
  ("no blanket", :blanket, false),
  ("no shade but the wire's", :parasol, false),
  ("nothing to put between me and it", :slicker, false),
  ("letter is still in my coat", :letter, true),
  ("kept the stones", :stones, true),
  ("still have the opal", :opal, true),
  ("Thanked the blanket", :blanket, true),
  ("under the parasol", :parasol, true),
  ("the slicker", :slicker, true),
  ("my goggles", :goggles, true),
  ("goggles held", :goggles, true),
]

test "an entry says that its rider has a thing, or has none, only if that's so" (someone: Rider) {
  for (words, thing, is_held) in pack_words {
    var times_written = 0
    for count in 0..=3 {
      things = someone.things.filter(it => it != thing) + List.filled(count, thing)
      for (entry, after) in possible_entries(Rider {
        ..someone,
        things,
        companions: Companion.all,
      }) {
        if not entry.contains(words) { continue }
        times_written += 1
        expect (entry, after.things.has(thing)) == (entry, is_held)
      }
    }

    expect times_written > 0
  }
}

// These entries speak only of the one that went, so they're true of a rider who has another.
const true_with_a_spare: List<Text> = [
  "roped the gray mule", "threw a blanket on the snake", "trusted the salve",
  "salved the postman's feet", "paid the inspector's fine", "spent a dollar with the peddler",
  "beat out the grass fire", "gave the prospector the blanket", "delivered Ada's letter",
  "read Ada's letter", "unlocked shack nine", "left shack nine open", "gave the bride the fiddle",
  "planted the apricot stones", "fed the robber", "gave up the opal", "left the twins the peaches",
]

test "any other entry that takes a thing away is retold for a rider who has more of it" {
  count = each(2, 3)
  for option in book.scenes.flat_map(scene => scene.options) {
    for effect in option.effects {
      :lose(thing) = effect else continue
      is_same = choice_line(option, Rider { things: List.filled(count, thing) })
        == choice_line(option, Rider { things: [thing] })
      expect (option.deed, is_same) == (option.deed, true_with_a_spare.has(option.deed))
    }
  }
}

test "every entry is told by the water that its rider had before the choice, and not after" (
  seed: u32,
  picks: [u8; 28],
) {
  for told in all_told(wander(seed, picks).replay()) {
    spent = told.before.water - told.after.water
    expect told.entry.contains("on a bluff")
      == (told.option.deed == "cut cards with the peddler" and spent < 2)
    expect told.entry.contains("without a drink")
      == (told.option.deed == "planted the apricot stones" and spent == 0)
  }
}

test "no entry changes once it's written" (seed: u32, picks: [u8; 28]) {
  log = wander(seed, picks)
  ended = log.replay()
  var ride = Ride(seed)
  for beat, move in log.moves {
    expect play(edit ride, move)
    for who in 0..ride.lives.size { expect line(ride, who, beat) == line(ended, who, beat) }
  }
}

test "the line for dusk tells whether the rider had shelter and water" {
  expect dusk_line(:frost, Rider { water: 1, things: [:blanket] })
    == "Hard frost. Thanked the blanket out loud."
  expect dusk_line(:frost, Rider {}) == "Hard frost, and no blanket. Ran out of water."
}
