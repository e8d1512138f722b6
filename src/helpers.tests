import ./casting { Casting }
import ./feelings { Fact, Feeling }
import ./people { Person }
import ./scenes { Choice, Condition, Scene }
import ./turns { Turn }

// A scene with these roles, whose two choices change nothing.
pub fn scene_for(roles: [List<Condition>], title: Str = "A Scene") -> Scene {
  choice = Choice { label: "Wait.", outcome: "You wait.", memory: "waited", changes: [] }
  Scene { title, roles, passage: "The wind blows.", choices: [choice, choice] }
}

// A turn at noon on the Shah roof. Unless it's given a scene, it has one that anyone can play.
pub fn turn_with(cast: [Person], grounds: [Fact] = [], scene: Scene? = none) -> Turn {
  casting = Casting { scene: scene else scene_for(cast.map(_ => [])), roof: :shah, cast }
  Turn { hour: :noon, from: :desai, wind: :to_east, casting, grounds }
}

// A cast for any scene's templates. Sentences that clashes.tests quotes have these names in them.
pub const stand_ins: List<Person> = [:stella, :sana, :kanu]

const punctuation = ascii_set(",:?!\"")

// A sentence's words, in lower case and without the punctuation around them.
pub fn words_of(sentence: Str) -> List<Text> {
  sentence.lower_ascii().words().map(word => "{word.trim_chars(punctuation)}")
}

// Every way for this feeling to stand beside a second one, which is the same or a friendship, among
// two Shahs and a Desai. Either may be the older, and date from dawn or from a decision.
pub fn pairs_with(feeling: Feeling) -> List<List<Fact>> {
  trio: List<Person> = [:rupa, :tirth, :kinjal]
  couples = trio.flat_map(who => trio.filter(other => other != who).map(other => (who, other)))
  causes: List<(Size?, Size?)> = [(none, none), (none, 0), (0, 1)]
  var pairs = List<List<Fact>>()
  for (who, toward) in couples {
    one = Fact { who, feeling, toward, about: "the jar" }
    for (holder, target) in couples {
      for second in [feeling, :friends] {
        another = Fact { who: holder, feeling: second, toward: target, about: "the wall" }
        for (earlier, later) in causes {
          pairs.push([Fact { ..one, cause: earlier }, Fact { ..another, cause: later }])
          pairs.push([Fact { ..another, cause: earlier }, Fact { ..one, cause: later }])
        }
      }
    }
  }

  pairs
}
