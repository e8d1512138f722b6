test "resuming makes the decisions that the digits name" {
  reading = Reading.resume(14, "121") else panic("each scene has two choices")
  expect reading.day.decisions.map(decision => decision.picked) == [0, 1, 0]
  expect reading.day.current?.hour == :noon and reading.answers() == "121"
}

test "it takes one to nine digits, each the number of a choice" {
  expect Reading.resume(14, each("1", "2", "121121221")) is not none
  expect Reading.resume(14, each("", "0", "3", "123", "1 2", "+1", "1:", "١", "1211212211")) is none
}
