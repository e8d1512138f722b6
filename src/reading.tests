test "resuming makes the decisions that the digits name" {
  reading = Reading.resume(14, "121") else panic("each scene has two choices")
  expect reading.day.decisions.map(decision => decision.picked) == [0, 1, 0]
  expect reading.day.current?.hour == :noon and reading.answers() == "121"
}

test "it takes one to nine digits, each the number of a choice" {
  expect Reading.resume(14, each("1", "2", "121121221")) is not none
  expect Reading.resume(14, each("", "0", "3", "123", "1 2", "+1", "1:", "١", "1211212211")) is none
}

test "after going back, the day is that of the standing answers alone" (seed: Int, hour: Hour) {
  var reading = Reading.resume(seed, "121121221") else panic("each scene has two choices")
  var fresh = Story(library.all, seed)
  for decision in reading.day.decisions[..Int(hour)] { fresh.decide(decision.picked) }
  reading.back_to(hour)
  loop {
    day = reading.day
    expect day.decisions == fresh.decisions and day.current == fresh.current
    expect day.neighborhood == fresh.neighborhood
    if day.current is none { break }
    reading.decide(1)
    fresh.decide(1)
  }
}

test "a choice is tried only after the same earlier answers, and stays tried" {
  var reading = Reading.resume(373, "11") else panic("each scene has two choices")
  expect reading.tried().is_empty()
  reading.back_to(:nine)
  expect reading.tried() == [0]
  reading.decide(1)
  expect reading.tried().is_empty()
  reading.back_to(:nine)
  expect reading.tried() == [0, 1]
  reading.decide(0)
  expect reading.tried() == [0]
}

// Gives these answers, goes back to the hour, and takes its other choice.
fn changed_at(hour: Hour, seed: Int, answers: Str) -> Reading {
  var reading = Reading.resume(seed, answers) else panic("each scene has two choices")
  other = 1 - reading.day.decisions[Int(hour)].picked
  reading.back_to(hour)
  reading.decide(other)
  reading
}

test "going forward undoes going back, in one step or two" (seed: Int, one: Hour, other: Hour) {
  before = Reading.resume(seed, "121121221") else panic("each scene has two choices")
  var reading = copy before
  reading.back_to(one)
  if Int(other) < Int(one) { reading.back_to(other) }
  reading.forward()
  expect reading.day.decisions == before.day.decisions and reading.day.current is none
  expect reading.day.neighborhood == before.day.neighborhood
}

test "going forward uses the decision that was taken back last at each hour" {
  var reading = changed_at(:ten, 24, "2111")
  reading.back_to(:nine)
  reading.forward()
  expect reading.answers() == "2211" and not reading.can_go_forward()
}

test "a decision is put back on another roof, and counts as tried there" {
  var reading = changed_at(:nine, 243, "12")
  expect reading.day.current?.casting.roof == :rathod
  expect reading.taken_back[0].turn.casting.roof == :das and reading.tried().is_empty()
  reading.forward()
  expect reading.answers() == "22"
  reading.back_to(:ten)
  expect reading.tried() == [1]
}

test "going forward stops where the scene, its people or its matter has changed" {
  (seed, hour, answers, reached) = each(
    (1, Hour.nine, "111", "2"),           // Another scene.
    (0, Hour.nine, "1111", "21"),         // Another scene for the same people, an hour later.
    (223, Hour.nine, "111", "2"),         // Another lead.
    (230, Hour.nine, "111", "2"),         // The last jalebi is for another guest.
    (296, Hour.one, "2111111", "21112"),  // Bhavnaben would let go of another grudge.
  )
  var reading = changed_at(hour, seed, answers)
  reading.forward()
  expect reading.answers() == reached
}

test "decisions that didn't fit are kept, for when their scenes come again" {
  var reading = changed_at(:nine, 1, "1212")
  reading.forward()
  reading.back_to(:nine)
  reading.decide(0)
  reading.forward()
  expect reading.answers() == "1212"
}

test "an older decision doesn't stand in for a later one that doesn't fit" {
  var reading = changed_at(:nine, 1, "12")
  reading.decide(0)
  reading.back_to(:nine)
  reading.decide(0)
  expect not reading.can_go_forward()
}
