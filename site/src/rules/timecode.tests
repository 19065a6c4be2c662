test "a timecode reads back as it was written" (second: Second) {
  expect read(write(second)) == second
}

test "the hours can be left out" {
  expect read("1:04:30") == 3870
  expect read(" 64:30 ") == 3870
  expect read("99:59:59") == 359_999
}

test "anything unclear is refused" {
  expect read(each("", "90", "1:5", "1:60", "-1:00", "1:00:00:00", "1:", "a:00")) is none
  expect read(each("100:00:00", "9223372036854775807:00")) is none
}

test "a length leaves out the parts that are zero" {
  expect write_length(3870) == "1 h 4 min 30 s"
  expect write_length(3605) == "1 h 5 s"
  expect write_length(0) == "0 min"
}
