test "thousands are read back from any number that's written with them" (number: u32) {
  expect without_thousands(Int(number).with_commas()) == "{number}"
}

test "any other comma is left in" {
  typed =
    each("1,20", "1,2000", "0,100", "01,200", ",200", "1,200,", "1,,200", "1,00,000", "1234,567")
  expect without_thousands(typed) == typed
}
