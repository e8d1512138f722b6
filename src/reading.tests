test "resuming makes the decisions that the digits name" {
  reading = Reading.resume(14, "121") else panic("each scene has two choices")
  expect reading.day.decisions.map(decision => decision.picked) == [0, 1, 0]
  expect reading.day.current?.hour == :noon and reading.answers() == "121"
}

test "it takes one to nine digits, each the number of a choice" {
  expect Reading.resume(14, each("1", "2", "121121221")) is not none
  expect Reading.resume(14, each("", "0", "3", "123", "1 2", "+1", "1:", "١", "1211212211")) is none
}

test "after going back, the day is that of the standing answers alone" (seed: Int, hour: Hour) {
  var reading = Reading.resume(seed, "121121221") else panic("each scene has two choices")
  var fresh = Story(library.all, seed)
  for decision in reading.day.decisions[..Int(hour)] { fresh.decide(decision.picked) }
  reading.back_to(hour)
  loop {
    day = reading.day
    expect day.decisions == fresh.decisions and day.current == fresh.current
    expect day.neighborhood == fresh.neighborhood
    if day.current is none { break }
    reading.decide(1)
    fresh.decide(1)
  }
}

test "a choice is tried only after the same earlier answers, and stays tried" {
  var reading = Reading.resume(373, "11") else panic("each scene has two choices")
  expect reading.tried().is_empty()
  reading.back_to(:nine)
  expect reading.tried() == [0]
  reading.decide(1)
  expect reading.tried().is_empty()
  reading.back_to(:nine)
  expect reading.tried() == [0, 1]
  reading.decide(0)
  expect reading.tried() == [0]
}
