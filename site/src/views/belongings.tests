// The words for a thing, wherever a pack is shown.
import test_tabs { BrowserTab, css, role, wait }

import ../helpers { resume, save, thing_in }
import ../rules/kit { Thing }
import ../rules/logbook { Logbook }
import ../rules/plod { plod }
import ../rules/wander { wander }
import ../stories/book

with test_tabs

fn words_for(tab: BrowserTab, pack: Str, label: Str) -> Text {
  tab.attribute(thing_in(pack, label), "data-tip") else panic("it has a tooltip")
}

test "once you've met Ada, the camp offers a letter as behind you, and you can still trade for it" {
  tab = resume(plod(15, seed: 7), seed: 7, is_phone: true)
  tab.tap(thing_in(".far-side", "Letter for Ada"))
  expect tab.texts(css(".offer")) == ["Letter for Ada: her place is behind you. Pick one of yours."]
  expect tab.texts(role(:tooltip)) == ["Her place is behind you"]

  tab.tap(thing_in(".near-side", "Fence pliers"))
  tab.tap("Trade")
  expect tab.texts(css(".changes li")).first_items(2) == ["+ Letter for Ada", "− Fence pliers"]
  expect words_for(tab, "aside", "Letter for Ada") == "Her place is behind you"
}

test "a visitor who has met Ada has a letter that's still ahead of you" {
  tab = resume(plod(15))
  tab.click(thing_in(".far-side", "Letter for Ada"))
  expect words_for(tab, ".far-side", "Letter for Ada") == "She lives somewhere ahead"
  expect tab.texts(css(".offer"))
    == ["Letter for Ada: she lives somewhere ahead. Pick one of yours."]
}

test "the fiddle, the key and the letter each go by their own scene" {
  tab = resume(plod(23, seed: 0), seed: 0)
  expect words_for(tab, ".near-side", "Fiddle") == "The wedding is behind you"
  expect words_for(tab, ".far-side", "Brass key") == "Its lock is behind you"
  expect words_for(tab, ".near-side", "Letter for Ada") == "She lives somewhere ahead"
}

test "a lock that you left alone is behind you too, even for a mouse that's resting on the key" {
  tab = resume(plod(13, seed: 0), seed: 0)
  tab.hover(thing_in("aside", "Brass key"))
  wait(1s)
  expect tab.texts(role(:tooltip)) == ["Fits a lock somewhere ahead"]

  tab.press("3")
  wait(1s)
  expect tab.has_text(css(".entry"), "let the door be")
  expect not tab.texts(role(:tooltip)).has("Fits a lock somewhere ahead")

  tab.click("Make camp")
  wait(3s)
  tab.hover(thing_in(".near-side", "Brass key"))
  wait(1s)
  expect tab.texts(role(:tooltip)) == ["Its lock is behind you"]
}

test "after a swap, the words go by the life that's now yours" {
  tab = resume(plod(19, seed: 45), seed: 45)
  expect words_for(tab, ".far-side", "Letter for Ada") == "She lives somewhere ahead"
  tab.click("Swap places")
  expect words_for(tab, "aside", "Letter for Ada") == "Her place is behind you"
}

table promised_scene(thing: Thing) -> Str? {
  :letter => "Ada Voss keeps bees"
  :key    => "Line shack number nine"
  :fiddle => "A wedding with no music"
  else    => none
}

// Checks which things in `holder`'s pack are said to be ahead and which behind, going by `life`.
fn check_pack(tab: BrowserTab, pack: Str, holder: Life, life: Life) {
  had = life.choices().map(choice => book.scenes[choice.scene].title)
  var ahead = List<Text>(), behind = List<Text>()
  for held in holder.now().things {
    title = promised_scene(held) else continue
    if had.has(title) { behind.push(held.label) } else { ahead.push(held.label) }
  }

  expect tab.texts(css("{pack} .things [data-tip*=ahead]")) == ahead
  expect tab.texts(css("{pack} .things [data-tip*=behind]")) == behind
}

test "on every screen of any week, each pack promises just the scenes that are still to come" {
  set_time_limit(120s)

  // A pick of 0 plods, and the others trade and swap as well.
  (seed, pick): (u32, u8) = (each(0, 7, 45, 46), each(0, 1, 133))
  moves = wander(seed, [pick; 28]).moves
  tab = resume([], seed: seed)
  tab.set_frame_rate(1)

  // The first sequel comes on the afternoon of day 3.
  for beat in 9..=28 {
    save(tab, moves[..beat], seed: seed)
    ride = Logbook { seed, moves: moves[..beat] }.replay()
    match ride.hour() {
      some(:night) => {
        visitor = ride.lives[ride.visitor() else panic("nobody came")]
        check_pack(tab, ".near-side", ride.yours(), ride.yours())
        check_pack(tab, ".far-side", visitor, ride.yours())
      }
      some(_) => check_pack(tab, "aside", ride.yours(), ride.yours())
      none => {
        :met(who, _) = ride.yours().history[27].event else panic("the week ends at the wire")
        other = ride.lives[who]
        check_pack(tab, ".fate.near-side", ride.yours(), ride.yours())
        check_pack(tab, ".fate.far-side", other, other)
      }
    }
  }
}

test "at the ending, the other rider's things go by their life and not by yours" {
  // In week 46 only you have met Ada, and in week 48 only they have.
  (seed, words) = each((u32(46), "She lives somewhere ahead"), (u32(48), "Her place is behind you"))
  tab = resume(plod(28, seed: seed), seed: seed)
  expect words_for(tab, ".fate.far-side", "Letter for Ada") == words
}
