import ../rules/logbook { play }
import ../rules/ride { Ride }
import ../rules/wander { wander }

test "the camp promises just the news that then crosses the wire" (seed: u32, picks: [u8; 28]) {
  var ride = Ride(seed)
  for move in wander(seed, picks).moves {
    before = copy ride
    expect play(edit ride, move)
    if move is not :meet(_) { continue }

    (you, visitor) = (before.you, before.visitor() else panic("nobody came"))
    expect news_line(before.lives[you].now(), before.lives[visitor].now())
      == match (has_heard(before, ride, you), has_heard(before, ride, visitor)) {
        (true, true) => "Either way, you each pass on one piece of news."
        (true, false) => "Either way, they pass on one piece of news."
        (false, true) => "Either way, you pass on one piece of news."
        (false, false) => "Neither of you has any news for the other."
      }
  }
}

fn has_heard(before: Ride, after: Ride, who: Int) -> Bool {
  after.lives[who].now().news != before.lives[who].now().news
}
