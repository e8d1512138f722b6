// Helpers for the tests in this folder and in main.tests, which run the real main on a simulated
// machine.
import server/scenarios { run_command }
import ../epilogue
import ../main
import ../prose
import ../roofs { Roof }
import ../transcript

pub fn with_program(scene: fn()) { scenarios.run(main.main, autostart: false, scene) }

// The lines that give these answers. Every test writes a run of answers as `--answers` takes it.
pub fn typing(answers: Str) -> Text { answers.char_list().map(digit => "{digit}\n").join("") }

pub const question = "Type 1 or 2. (Or who, map, story, back, help or quit.)\n"
pub const dusk_question = "Type story or back, or press Enter to finish.\n"

// A reply, between the question and its next asking.
pub fn reply(lines: Str, asked: Str = question) -> Text { "{asked}\n{lines}\n\n{asked}" }

// What `back` prints, as far as the title of the scene that it comes to.
pub fn winding_in(clock: Str) -> Text {
  "\nYou wind in the string, and it's {clock} again.\n\n--- {prose.capitalized(clock)}: "
}

pub fn scene_count(output: Str) -> Int {
  output.lines().count(line => line.starts_with("--- ") and line.contains(": "))
}

// The output from the heading of the latest scene that's shown.
pub fn from_last_scene(output: Str) -> Text {
  lines = output.lines()
  at = lines.find_last_where(line => scene_count(line) == 1) else panic("no scene is shown")
  lines[at..].join("\n")
}

// What's printed if the reader gives these answers, asks who is there, and quits.
pub fn blocks_after(seed: Int, answers: Str) -> List<Text> {
  transcript.blocks(run_command("--seed {seed}", input: typing(answers) + "who\nquit\n").stdout)
}

// What `who` says is on people's minds.
pub fn who_in(blocks: [Text]) -> Text {
  names_at = blocks.find_where(block => block.starts_with("On the ")) else panic("nobody is listed")
  blocks[names_at + 1]
}

// What dusk says of a house after its lanterns and its credits.
pub fn news_of(roof: Roof, blocks: [Text]) -> Text {
  lanterns = epilogue.lanterns(roof)
  visit = blocks.first_where(block => block.starts_with(lanterns)) else panic("it wasn't visited")
  last_credit = visit.cut_last('*').1 else return visit.trim_prefix(lanterns).trim()
  last_credit.cut_text(". ").1 else ""
}
