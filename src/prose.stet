// Fills in the names in a scene's text, and sets it as lines.
import unicode/wrapping
import ./people { Person }
import ./scenes { Role }

pub const line_width = 78

// Replaces <lead>, <other> and <third> with the cast's names, <other.he>, <other.him> and
// <other.his> with pronouns (<other.He> and <other.His> begin a sentence), and <matter> with
// `matter`. Templates are the program's own, so an unknown slot is a bug.
pub fn fill(template: Str, cast: [Person], matter: Str) -> Text {
  var filled = "", rest = template
  while rest.cut('<') is (before, some(opened)) {
    (slot, some(after)) = opened.cut('>') else panic("a slot in a template isn't closed")
    filled.add(before)
    filled.add(slot_text(slot, cast, matter) else panic("a template's slot can't be filled"))
    rest = after
  }

  filled + rest
}

fn slot_text(slot: Str, cast: [Person], matter: Str) -> Text? {
  if slot == "matter" {
    return if matter.is_empty() { none } else { matter }
  }

  (role, word) = slot.cut('.')
  person = try cast.get(Int(try Role.from_name(role)))
  match word {
    none => person.called
    some("he") => person.gender.he
    some("him") => person.gender.him
    some("his") => person.gender.his
    some("He") => capitalized(person.gender.he)
    some("His") => capitalized(person.gender.his)
    else => none
  }
}

pub fn capitalized(text: Str) -> Text {
  first = text.first_bytes(1)
  first.upper_ascii() + text[first.size..]
}

// Lists items as "a", "a and b" or "a, b and c".
pub fn listed(items: [Text], conjunction: Str = "and") -> Text {
  if items.size < 2 { return items.join("") }
  "{items[..items.size - 1].join(", ")} {conjunction} {items[items.size - 1]}"
}

// Sets one paragraph, wherever its lines were broken before. The first line begins with `label`,
// and the others are indented as far.
pub fn paragraph(text: Str, label: Str = "") -> List<Text> {
  room = F64(line_width - label.size)
  var lines = wrapping.at_spaces(text.replace("\n", " "), room, word => F64(word.char_count()))
  for at in 0..lines.size {
    lines[at].insert(0, if at == 0 { "{label}" } else { " ".repeat(label.size) })
  }

  lines
}

// Sets text whose paragraphs are apart by blank lines, with a blank line after each.
pub fn paragraphs(text: Str) -> List<Text> {
  text.split_text("\n\n").list().flat_map(part => paragraph(part) + [""])
}
