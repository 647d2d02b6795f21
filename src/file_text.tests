test "a line break that hides nothing is left alone" {
  text = each("a\rb\r", "a # b\r\r\nc", "a\r# b\r", "# a\n\u{c}\nb", "# café…\n")
  expect decode(text) == text
}
