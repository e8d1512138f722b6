// A turn of the story, and the reader's decision in it.
import ./casting { Casting }
import ./feelings { Fact }
import ./hours { Hour }
import ./people { Person }
import ./prose
import ./roofs { Roof, Wind }
import ./scenes { Choice, Role }

// One flight of the kite, and the scene that plays where it lands.
pub data Turn {
  hour: Hour,
  from: Roof,
  wind: Wind,
  casting: Casting,
  grounds: List<Fact>,  // The facts that it was cast from, which its decision may since have ended.
}

pub fn Turn.matter(self) -> Text {
  @grounds.first_where(fact => not fact.about.is_empty())?.about else ""
}

pub fn Turn.player(self, role: Role) -> Person { @casting.cast[Int(role)] }

// Fills one of the scene's templates.
pub fn Turn.tell(self, template: Str) -> Text { prose.fill(template, @casting.cast, @matter()) }

pub data Decision { turn: Turn, picked: Size } where picked < turn.casting.scene.choices.size

pub fn Decision.choice(self) -> read Choice { @turn.casting.scene.choices[@picked] }

// Whether the same pick in this turn would be the same decision: the same people play the same
// scene, and it's about the same thing as far as the reader is told. The roof and wind may differ.
pub fn Decision.fits(self, turn: Turn) -> Bool {
  claim if turn == @turn { result }
  claim if result {
    turn.casting.scene == @turn.casting.scene and turn.casting.cast == @turn.casting.cast
  }

  (scene, choice) = (@turn.casting.scene, @choice())
  turn.casting.scene == scene
    and turn.casting.cast == @turn.casting.cast
    and turn.tell(scene.passage) == @turn.tell(scene.passage)
    and turn.tell(choice.label) == @turn.tell(choice.label)
    and turn.tell(choice.outcome) == @turn.tell(choice.outcome)
    and turn.tell(choice.memory) == @turn.tell(choice.memory)
}
