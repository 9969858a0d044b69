test "a loss of water has a minus sign" {
  expect for_effect(:water(-2)) == "−2 water" and for_effect(:strength(1)) == "+1 strength"
}
