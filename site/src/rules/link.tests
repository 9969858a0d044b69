expect to_week("https://fence.test/a/", 30) == "https://fence.test/a/?week=30"

expect parse(none) == :absent
expect parse("0") == :week(0) and parse("000000") == :week(0)
expect parse("30") == :week(30) and parse("000030") == :week(30)
expect parse("999999") == :week(999_999)

test "only one to six digits name a week" {
  value: Text = each(
    "",
    "dust",
    "-1",
    "-0",
    "+30",
    "3.0",
    "3e1",
    "0x1e",
    "1_000",
    " 30",
    "30 ",
    "30\n",
    "30/",
    "٣٠",
    "1000000",
    "0000030",
    "4294967326",
  )
  expect parse(value) == :broken
}
