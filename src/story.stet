// One day of the festival: where the kite has been, and what the reader decided there.
import random
import ./casting { Casting, may_play }
import ./director { is_new_thread }
import ./feelings { Fact, is_dawn_first }
import ./hours { Hour }
import ./neighborhood { Neighborhood }
import ./people { Person }
import ./prose
import ./roofs { Roof, Wind }
import ./scenes { Change, Choice, Role, Scene }

// One flight of the kite, and the scene that plays where it lands.
pub data Turn {
  hour: Hour,
  from: Roof,
  wind: Wind,
  casting: Casting,
  grounds: List<Fact>,  // The facts that it was cast from, which its decision may since have ended.
}

fn Turn.matter(self) -> Text {
  @grounds.first_where(fact => not fact.about.is_empty())?.about else ""
}

fn Turn.player(self, role: Role) -> Person { @casting.cast[Int(role)] }

// Fills one of the scene's templates.
pub fn Turn.tell(self, template: Str) -> Text { prose.fill(template, @casting.cast, @matter()) }

pub data Decision { turn: Turn, picked: Size } where picked < turn.casting.scene.choices.size

pub fn Decision.choice(self) -> read Choice { @turn.casting.scene.choices[@picked] }

pub type Story {
  library: List<Scene>,
  rng: random.Rng,
  pub readonly neighborhood: Neighborhood,
  pub readonly decisions: List<Decision>,
  pub readonly current: Turn?,  // The scene that waits for a decision, or none at dusk.
}
  // A scene plays only when every role is filled by a different person who meets its conditions
  // and is on that roof.
  claim if @current is some(turn) { may_play(turn.casting, @neighborhood) }
  // The kite always travels downwind, from the roof where the last decision was made.
  claim if @current is some(turn) { turn.wind.carries(turn.from, turn.casting.roof) }
  claim if @current is some(turn) and @decisions.last() is some(last) {
    turn.from == last.turn.casting.roof
  }
  // If the story can pick up something that the reader set in motion, it does.
  claim if @current is some(turn) {
    misses_no_thread(
      turn,
      @library,
      @neighborhood,
      @decisions.map(decision => decision.turn.casting),
    )
  }
  claim is_dawn_first(@neighborhood.facts)

// If any new scene that picks up a choice could play on any roof downwind, the turn has such a
// scene.
spec fn misses_no_thread(
  turn: Turn,
  library: [Scene],
  neighborhood: Neighborhood,
  played: [Casting],
) -> Bool {
  every option: Casting {
    if library.has(option.scene)
        and turn.wind.carries(turn.from, option.roof)
        and may_play(option, neighborhood)
        and is_new_thread(option, neighborhood.facts, played) {
      is_new_thread(turn.casting, neighborhood.facts, played)
    }
  }
}

// The library has to have a scene that anyone can play alone.
pub fn Story.new(library: [Scene], seed: Int) -> Story {
  claim result.decisions.is_empty() and result.current is not none
  claim result.library == library

  var rng = random.new(seed), neighborhood = Neighborhood.at_dawn()
  launch = Roof.all[rng.below(Roof.all.size)]
  breeze = Wind.all[rng.below(Wind.all.size)]
  first = fly(library, :nine, launch, breeze, [], edit neighborhood, edit rng)
  Story { library, rng, neighborhood, decisions: [], current: first }
}

// Takes one of the current scene's choices, counting from 0, and cuts the string.
pub fn Story.decide(edit self, picked: Size) {
  require @current is some(turn) and picked < turn.casting.scene.choices.size

  // Exactly this decision is recorded, and no earlier one is changed.
  claim old @current is some(turn) and @decisions == old @decisions + [Decision { turn, picked }]
  claim (@current is none) == (@decisions.size >= Hour.all.size)
  claim @library == old @library

  turn = @current.take() else panic("decide requires a current scene")
  for change in turn.casting.scene.choices[picked].changes {
    invariant is_dawn_first(@neighborhood.facts)

    apply(change, turn, @decisions.size, edit @neighborhood.facts)
  }

  @decisions.push(Decision { turn, picked })
  hour = Hour.all.get(@decisions.size) else return
  played = @decisions.map(decision => decision.turn.casting)
  @current =
    fly(@library, hour, turn.casting.roof, turn.wind, played, edit @neighborhood, edit @rng)
}

// Every scene that the reader has been shown, including one that they haven't answered.
pub fn Story.turns(self) -> List<Turn> {
  var turns = @decisions.map(decision => decision.turn)
  if @current is some(turn) { turns.push(turn) }
  turns
}

// Lets an hour pass, in which the wind shifts and people move, and finds where the kite lands.
fn fly(
  library: [Scene],
  hour: Hour,
  from: Roof,
  last_wind: Wind,
  played: [Casting],
  edit neighborhood: Neighborhood,
  edit rng: random.Rng,
) -> Turn {
  claim result.from == from and result.wind.carries(from, result.casting.roof)
  claim may_play(result.casting, neighborhood)
  claim neighborhood.facts == old neighborhood.facts
  claim if is_dawn_first(neighborhood.facts) {
    misses_no_thread(result, library, neighborhood, played)
  }

  wind = last_wind.next(from, edit rng)
  downwind = wind.roofs_downwind(from)
  neighborhood.mingle(played.last()?.lead(), downwind, edit rng)
  casting = director.next_scene(library, downwind, neighborhood, played, edit rng)
    else panic("no roof is empty, and the library has a scene that anyone can play alone")
  Turn { hour, from, wind, casting, grounds: casting.grounds(neighborhood.facts) }
}

fn apply(change: Change, turn: Turn, cause: Size, edit facts: List<Fact>) {
  claim if is_dawn_first(old facts) { is_dawn_first(facts) }

  match change {
    :ends(role, feeling) => facts.retain(fact => {
      not (fact.who == turn.player(role) and fact.feeling == feeling and turn.grounds.has(fact))
    })
    :gains(role, feeling) => {
      stir_up(edit facts, Fact { who: turn.player(role), feeling, about: turn.matter(), cause })
    }
    :gains_for(role, feeling, target) => {
      (who, toward) = (turn.player(role), turn.player(target))
      stir_up(edit facts, Fact { who, feeling, toward, about: turn.matter(), cause })
    }
    :gains_about(role, feeling, target, matter) => {
      (who, toward) = (turn.player(role), turn.player(target))
      stir_up(edit facts, Fact { who, feeling, toward, about: turn.tell(matter), cause })
    }
  }
}

fn stir_up(edit facts: List<Fact>, take fresh: Fact) {
  facts.retain(fact => not fresh.replaces(fact))
  facts.push(fresh)
}
