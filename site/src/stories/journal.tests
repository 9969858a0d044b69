import ../helpers { plod }
import ../rules/logbook { Logbook, Move }

test "a trade reads from each rider's own side" {
  moves: List<Move> = [:choose(1), :choose(0), :make_camp, :meet(:trade(:watch, :rope))]
  ride = Logbook { seed: 30, moves }.replay()
  expect line(ride, 0, 3).ends_with("Passed father's watch over the wire, and got a rope back.")
  expect effects(ride.lives[0], 3).first_items(2).map(effect_label)
    == ["+ Rope", "− Father's watch"]

  visitor = hindsight.visitors(ride)[0]
  expect line(ride, visitor, 3)
    == "Met the one who wrestled the calf free. Passed a rope over the wire, and got father's watch back."
}

test "the line for dusk tells whether the rider had shelter and water" {
  expect dusk_line(:frost, Rider { water: 1, things: [:blanket] })
    == "Hard frost. Thanked the blanket out loud."
  expect dusk_line(:frost, Rider {}) == "Hard frost, and no blanket. Ran out of water."
}

test "a loss of water has a minus sign" {
  expect effect_label(:water(-2)) == "−2 water" and effect_label(:strength(1)) == "+1 strength"
}

test "a parting is told with its own day and hour, from the side of whoever is telling it" {
  lives = Logbook { seed: 30, moves: plod(28) }.replay().lives
  expect parting_line(lives[0], lives[5])
    == "You were one person until the morning of day 2, when you swam the wash."
  expect parting_line(lives[5], lives[0])
    == "You were one person until the morning of day 2, when you waited out the flood."
  expect parting_line(lives[0], lives[23])
    == "You were one person until the afternoon of day 7, when you planted the apricot stones."
}
