test "a removed text's position is used again, and the other texts stay" {
  var codes = LongCodes()
  (first, second) = (codes.add(1, "first"), codes.add(3, "second"))
  codes.remove(first)
  expect codes.add(5, "third") == first
  expect codes.at(first) == "third".bytes and codes.at(second) == "second".bytes
}
