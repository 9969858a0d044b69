import ../rules/plod { plodded }

test "a parting is told with its own day and hour, from the side of whoever is telling it" {
  lives = plodded().replay().lives
  expect parting_line(lives[0], lives[5])
    == "You were one person until the morning of day 2, when you swam the wash."
  expect parting_line(lives[5], lives[0])
    == "You were one person until the morning of day 2, when you waited out the flood."
  expect parting_line(lives[0], lives[23])
    == "You were one person until the afternoon of day 7, when you planted the apricot stones."
}
