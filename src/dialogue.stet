// The dialogue with the reader: it prints each scene and dusk, asks its question, and obeys.
import io
import ./asides
import ./commands { Review }
import ./epilogue
import ./hours { Hour }
import ./narration
import ./reading { Reading }
import ./story { Story }
import ./turns { Turn }

fn print(lines: [Text]) {
  claim io.printed() == lines.flat_map(line => line.bytes + ['\n'])

  for line in lines { Console.print(line) }
}

// What takes the reader out of a scene.
type Move = choose(Size) | back_to(Hour) | forward

// Returns the hour that a `back` leads to. For `story`, or a `back` that leads nowhere, it prints
// the reply and returns none.
fn review(request: Review, reading: Reading) -> Hour? {
  claim match request {
    :story => result is none
    :back(destination) => result == destination.hour(reading.day.decisions.size)
  }

  match request {
    :story => print(asides.story_so_far(reading))
    :back(destination) => {
      if destination.hour(reading.day.decisions.size) is some(hour) { return hour }
      print(narration.hours_behind(reading.day.decisions))
    }
  }

  none
}

// Reads until the reader picks a choice, or goes back or forward. Returns none if they quit, or the
// input ends.
fn ask(turn: Turn, reading: Reading, edit input: io.Reader) -> Move? {
  // The choice that it returns is the one on the line that it has just read.
  claim if succeeds and result is some(:choose(picked)) {
    picked < turn.casting.scene.choices.size
      and last io.Reader.read_line(_, _) returned some(line)
      and commands.parse(line, turn.casting.scene.choices.size) == :choose(picked)
  }

  // So is the hour, and a decision stands there.
  claim if succeeds and result is some(:back_to(hour)) {
    Int(hour) < reading.day.decisions.size
      and last commands.parse(_, _) returned :review(:back(destination))
      and destination.hour(reading.day.decisions.size) == hour
  }

  // It goes forward only when told to, and only if there's a decision to put back.
  claim if succeeds and result is some(:forward) {
    last commands.parse(_, _) returned :forward and last Reading.can_go_forward(_) returned true
  }

  // A choice is never ignored, and only the reader can cut the day short.
  claim before io.Reader.read_line(_, _) {
    every commands.parse(_, _) returned command { command is not :choose(_) }
  }

  claim if succeeds and result is none {
    last io.Reader.read_line(_, _) returned none or last commands.parse(_, _) returned :quit
  }

  claim before commands.parse(typed, count) {
    last io.Reader.read_line(_, _) returned some(line)
      and typed == line
      and count == turn.casting.scene.choices.size
  }

  claim before io.Reader.read_line(_, _) {
    commands.parse.calls.size == io.Reader.read_line.calls.size
  }

  // `who` looks at the roof that the scene is on.
  claim before asides.who(roof, people) {
    roof == turn.casting.roof and identical(people, reading.day.neighborhood)
  }

  loop {
    Console.print(narration.prompt(turn))
    line = try input.read_line()
    match commands.parse(line, turn.casting.scene.choices.size) {
      :choose(picked) => return :choose(picked)
      :who => print(asides.who(turn.casting.roof, reading.day.neighborhood))
      :map => print(asides.map(turn))
      :review(request) => if review(request, reading) is some(hour) { return :back_to(hour) }
      :forward => {
        if reading.can_go_forward() { return :forward }
        print(narration.nothing_ahead)
      }
      :help => print(asides.help())
      :quit => return none
      :unknown => {}
    }
  }
}

// Reads until the reader goes back, and returns the hour. Returns none if they have finished.
fn ask_at_dusk(reading: Reading, edit input: io.Reader) -> Hour? {
  claim if succeeds and result is some(hour) {
    Int(hour) < reading.day.decisions.size
      and last commands.parse_at_dusk(_) returned :review(:back(destination))
      and destination.hour(reading.day.decisions.size) == hour
  }

  claim before commands.parse_at_dusk(typed) {
    last io.Reader.read_line(_, _) returned some(line) and typed == line
  }

  // Only the reader can finish, by such a line or by ending the input.
  claim if succeeds and result is none {
    last io.Reader.read_line(_, _) returned none
      or (last io.Reader.read_line(_, _) returned some(line)
        and commands.parse_at_dusk(line) is :finish)
  }

  // Only `story` and `back` get a reply. A slip can't change the reading, which is only read here.
  claim before print(_) { last commands.parse_at_dusk(_) returned :review(_) }

  // It never asks again after a line that finishes, so an endless pipe of answers ends.
  claim before io.Reader.read_line(_, _) {
    commands.parse_at_dusk.calls.size == io.Reader.read_line.calls.size
      and every commands.parse_at_dusk(_) returned command { command is not :finish }
  }

  Console.print("")
  loop {
    Console.print(narration.dusk_prompt)
    line = try input.read_line()
    match commands.parse_at_dusk(line) {
      :review(request) => if review(request, reading) is some(hour) { return hour }
      :finish => return none
      :slip => {}
    }
  }
}

fn go_on(edit reading: Reading, picked: Size) {
  require reading.day.current is some(turn) and picked < turn.casting.scene.choices.size
  claim Story.decide.calls.size == 1

  reading.decide(picked)
  day = reading.day
  print(narration.aftermath(day.decisions[day.decisions.size - 1], day.current))
}

fn go_back(edit reading: Reading, hour: Hour) {
  require Int(hour) < reading.day.decisions.size
  claim reading.day.decisions == (old reading).day.decisions[..Int(hour)]

  reading.back_to(hour)
  print(narration.winding_in(hour))
}

fn go_forward(edit reading: Reading) {
  // It lists just the decisions that it put back.
  claim every narration.recap(listed) returned _ {
    reading.day.decisions == (old reading).day.decisions + listed
  }

  claim narration.recap.calls.size == 1
  claim after narration.recap(_) returned told { print(told) called }

  standing = reading.day.decisions.size
  reading.forward()
  print(narration.letting_out(reading.day.current))
  print(narration.recap(reading.day.decisions[standing..]))
}

// The reader's latest move was told as leading to this scene.
spec fn leads_to(turn: Turn) -> Bool {
  (last ask(_, _, _) returned some(:choose(_))
      and last narration.aftermath(_, next) returned _
      and next == turn)
    or (last ask(_, _, _) returned some(:back_to(hour)) and hour == turn.hour)
    or (last ask(_, _, _) returned some(:forward)
      and last narration.letting_out(waiting) returned _
      and waiting == turn)
}

spec fn moves_made() -> Int {
  go_on.calls.size + go_back.calls.size + go_forward.calls.size
}

// Plays from the waiting scene, if there is one, to the end of the epilogue.
fn play_to_dusk(edit reading: Reading, edit input: io.Reader) {
  // The reader is asked about the scene that they were just shown.
  claim before ask(turn, _, _) {
    last narration.scene(shown, _, _) returned _ and shown == turn
  }

  // Each decision is the reader's latest answer to the waiting scene, unless they have just asked
  // to go forward. No answer is lost or used twice.
  claim before Story.decide(day, picked) {
    (last ask(turn, _, _) returned some(:choose(answer))
        and answer == picked
        and day.current == turn)
      or last ask(_, _, _) returned some(:forward)
  }

  claim never uses Story.decide except [go_on, Reading.forward]
  claim before go_on(_, _) {
    last ask(_, _, _) returned some(:choose(_)) and moves_made() + 1 == ask.calls.size
  }

  claim before Reading.forward(_) { last ask(_, _, _) returned some(:forward) }
  claim before ask(_, _, _) { moves_made() == ask.calls.size }

  // A decision is taken back only when the reader has just asked for that.
  claim before Reading.back_to(_, hour) {
    last ask(_, _, _) returned some(:back_to(asked)) and asked == hour
  }

  // The outcome that's told is that of the answer.
  claim before narration.aftermath(decision, _) {
    last ask(turn, _, _) returned some(:choose(answer))
      and decision.turn == turn
      and decision.picked == answer
  }

  // The flight that's told is the one to the next scene, unless the reader went back to it.
  claim before narration.scene(turn, _, _) {
    if ask.calls.size == 0 { (old reading).day.current == turn } else { leads_to(turn) }
  }

  // There's one epilogue, of the whole day. It comes early only if the reader leaves.
  claim every epilogue.lines(day) returned _ { identical(day, reading.day) }
  claim before epilogue.lines(day) {
    go_back called
      or day.decisions.size == (old reading).day.decisions.size + Story.decide.calls.size
  }

  claim before epilogue.lines(day) { day.current is none or last ask(_, _, _) returned none }
  claim if succeeds { epilogue.lines.calls.size == 1 }

  // All that's told is printed.
  claim after narration.scene(_, _, _) returned told { print(told) called }
  claim after narration.aftermath(_, _) returned told { print(told) called }
  claim after narration.letting_out(_) returned told { print(told) called }
  claim after epilogue.lines(_) returned told { print(told) called }

  while reading.day.current is some(turn) {
    invariant moves_made() == ask.calls.size
    invariant if reading.day.current is some(waiting) {
      if ask.calls.size == 0 { (old reading).day.current == waiting } else { leads_to(waiting) }
    }

    print(narration.scene(turn, reading.day.decisions, reading.tried()))
    move = ask(turn, reading, edit input) else break
    match move {
      :choose(picked) => go_on(edit reading, picked)
      :back_to(hour) => go_back(edit reading, hour)
      :forward => go_forward(edit reading)
    }
  }

  print(epilogue.lines(reading.day))
  print(narration.closing(reading))
}

pub fn play(take reading: Reading) {
  // Only a template that can't be filled could make it panic, and templates.tests rules that out.
  claim never panics except [prose.fill]

  // The day can break off whenever it waits for the reader, so they have its seed by then.
  claim before ask(_, _, _) {
    any print(told) returned _ { told.has(narration.seed_line(reading.seed)) }
  }

  claim before ask_at_dusk(_, _) {
    any print(told) returned _ { told.has(narration.seed_line(reading.seed)) }
  }

  // Each stretch of the day ends in an epilogue, and only a whole day's is followed by a question.
  claim if succeeds { play_to_dusk returned _ }
  claim before ask_at_dusk(finished, _) { finished.day.decisions.size == Hour.all.size }
  claim before play_to_dusk(_, _) { play_to_dusk.calls.size == ask_at_dusk.calls.size }

  // The program ends only if the reader left a scene, or finished at dusk.
  claim if succeeds {
    last ask(_, _, _) returned none or last ask_at_dusk(_, _) returned none
  }

  // From dusk, the day goes back to the hour that the reader named. It's never begun again.
  claim before play_to_dusk(resumed, _) {
    ask_at_dusk never called
      or (last ask_at_dusk(_, _) returned some(hour) and resumed.day.decisions.size == Int(hour))
  }

  claim never uses Story.new

  // A day that starts at dawn has a prologue, which tells the flight to its first scene.
  claim before narration.prologue(first) { reading.day.current == first }
  claim before play_to_dusk(_, _) {
    (narration.prologue called) == reading.day.decisions.is_empty()
  }

  print(narration.title(reading.seed))
  if reading.day.decisions.is_empty() and reading.day.current is some(first) {
    print(narration.prologue(first))
  } else {
    print(narration.recap(reading.day.decisions))
  }

  var input = io.stdin()
  loop {
    play_to_dusk(edit reading, edit input)
    if reading.day.current is not none { return }  // The reader left early.
    hour = ask_at_dusk(reading, edit input) else return
    go_back(edit reading, hour)
  }
}
