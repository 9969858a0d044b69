// The link that sends a week to a friend. The seed alone settles a week, so it holds nothing else.

// `page` is the page's address, without a query or a fragment.
pub fn to_week(page: Str, seed: u32) -> Text { "{page}?week={seed}" }
