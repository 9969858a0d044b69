// The link that sends a week to a friend. The seed alone settles a week, so it holds nothing else.

// `page` is the page's address, without a query or a fragment.
pub fn to_week(page: Str, seed: u32) -> Text { "{page}?week={seed}" }

// What the page was opened by. A `broken` link has a `week` that isn't a week's number.
pub type Link = absent | broken | week(u32)

// `value` is the address's `week`, if it has one.
pub fn parse(value: Text?) -> Link {
  digits = value else return :absent
  if digits.size > 6 { return :broken }
  number = digits.parse_digits(10) else return :broken
  :week(u32(number))
}
