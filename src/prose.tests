test "slots take the cast's names and pronouns" {
  template = "<lead> asks <other> about <matter>. <other.He> shows <lead.him> <other.his> hands."
  expect fill(template, [:sana, :kanu], "the jar")
    == "Sana asks Kanukaka about the jar. He shows her his hands."
  expect fill("No slots.", [], "") == "No slots."
}

test "a slot can't name a role that isn't cast, or a matter that isn't there" {
  expect slot_text(each("other", "matter", "lead.it", "hero"), [:sana], "") is none
}

expect listed(["1"]) == "1"
expect listed(["1", "2", "3"], "or") == "1, 2 or 3"

test "paragraphs are joined up and broken again" {
  expect paragraphs("a\nb\n\nc") == ["a b", "", "c", ""]
  expect paragraph("kite ".repeat(16), "  1. ")
    == ["  1. " + "kite ".repeat(14).trim_end(), "     kite kite"]
}

test "setting text keeps every word, within the width" (lengths: List<u8>) {
  words = lengths.map(length => "k".repeat(1 + length % 20))
  lines = paragraph(words.join(" "))
  expect lines.all(line => line.size <= 78)
  expect lines.join(" ") == words.join(" ")
}
