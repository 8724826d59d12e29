test "a command wraps by the width of its characters, and keeps every space" {
  expect wrap("a".repeat(88)).size == 1
  expect wrap("a".repeat(88) + "  b") == ["a".repeat(88), "  b"]
  expect wrap("木".repeat(45)) == ["木".repeat(44), "木"]
}
