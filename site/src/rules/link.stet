// The link that sends a week to a friend. The seed alone settles a week, so it holds nothing else.
import ./logbook { Logbook, carries_on }

// `page` is the page's address, without a query or a fragment.
pub fn to_week(page: Str, seed: u32) -> Text {
  claim result.bytes == page.bytes + "?week=".bytes + signed_decimal(seed)

  "{page}?week={seed}"
}

// What the page was opened by. A `broken` link has a `week` that isn't a week's number.
pub type Link = absent | broken | week(u32)

// `value` is the address's `week`, if it has one.
pub fn parse(value: Text?) -> Link {
  claim (result == :absent) == (value is none)
  claim if value is some(text) {
    (result is :week(_)) == (1 <= text.size <= 6 and every c in text.bytes { '0' <= c <= '9' })
  }

  claim if result is :week(seed) {
    seed <= 999_999 and value is some(text) and seed == value_of_digits(text.bytes, 10)
  }

  digits = value else return :absent
  if digits.size > 6 { return :broken }
  number = digits.parse_digits(10) else return :broken
  :week(u32(number))
}

// The number in a ride's link begins a week in which the same moves give the same ride.
pub proof fn a_friend_gets_your_week(log: Logbook) {
  require log.seed <= 999_999
  claim if log.replay() returns yours {
    parse("{yours.seed}") is :week(seed)
      and identical(Logbook { seed, moves: log.moves }.replay(), yours)
  }
}

// However a later ride goes on, its link is that of the ride that it came from.
pub proof fn every_ride_has_one_link(
  page: Str,
  log: Logbook,
  from: Int,
  beat: Int,
  option: Int,
  later: Logbook,
) {
  require log.gone_back(from, beat, option) is some(back) and carries_on(back, later)
  claim if log.replay() returns first and later.replay() returns second {
    to_week(page, second.seed) == to_week(page, first.seed)
  }
}
