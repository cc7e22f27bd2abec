test "lines that nobody reads give way to newer ones" {
  var backlog = Backlog.new()
  for number in 1..=10_002 { backlog.show("line {number}") }
  text = backlog.take_text()
  expect text.starts_with("(2 lines were dropped while nobody read)\nline 3\n")
  expect text.ends_with("line 10002\n") and backlog.take_text() == ""
}
