// One day of the festival: where the kite has been, and what the reader decided there.
import random
import ./casting { Casting, calls_for, may_play, picks_up_a_choice }
import ./consequences { apply }
import ./director { is_new_thread }
import ./feelings { Fact, is_dawn_first }
import ./hours { Hour }
import ./neighborhood { Neighborhood, is_every_house_minded }
import ./people { Person }
import ./prose
import ./roofs { Roof, Wind, is_within_quarter_turn }
import ./scenes { Library, Scene }
import ./turns { Decision, Turn }

pub type Story {
  library: Library,
  rng: random.Rng,
  pub readonly neighborhood: Neighborhood,
  pub readonly decisions: List<Decision>,
  pub readonly current: Turn?,  // The scene that waits for a decision, or none at dusk.
}
  // A scene plays only when every role is filled by a different person who meets its conditions
  // and is on that roof.
  claim if @current is some(turn) { may_play(turn.casting, @neighborhood) }
  // The kite always travels downwind, from the roof where the last decision was made.
  claim if @current is some(turn) { turn.wind.carries(turn.from, turn.casting.roof) }
  claim if @current is some(turn) and @decisions.last() is some(last) {
    turn.from == last.turn.casting.roof
  }
  // Whoever was flying it has stayed put, and the wind has turned by at most a quarter turn.
  claim if @current is some(turn) and @decisions.last() is some(last) {
    @neighborhood.roof_of(last.turn.casting.cast[0]) == turn.from
      and is_within_quarter_turn(turn.wind, last.turn.wind)
  }
  // If the story can pick up something that the reader set in motion, it does.
  claim if @current is some(turn) {
    misses_no_thread(
      turn,
      @library,
      @neighborhood,
      @decisions.map(decision => decision.turn.casting),
    )
  }
  claim is_dawn_first(@neighborhood.facts)
  claim is_every_house_minded(@neighborhood.visits)
  // There's one decision for each hour, and a scene is waiting at every hour until dusk.
  claim every at, decision in @decisions { Int(decision.turn.hour) == at }
  claim if @current is some(turn) { Int(turn.hour) == @decisions.size }
  claim (@current is none) == (@decisions.size == Hour.all.size)
  // A feeling is never put down to a decision that the reader hasn't made.
  claim are_caused_within(@neighborhood.facts, @decisions.size)
  claim if @current is some(turn) { is_grounded(turn, @neighborhood.facts) }

// The turn's grounds are feelings that its roles call for. If it picks up a choice, they show it.
spec fn is_grounded(turn: Turn, facts: [Fact]) -> Bool {
  (every fact in turn.grounds { facts.has(fact) and calls_for(turn.casting, fact) })
    and picks_up_a_choice(turn.casting, facts)
      == any fact in turn.grounds { fact.cause is not none }
}

pub spec fn are_caused_within(facts: [Fact], decision_count: Int) -> Bool {
  every fact in facts {
    if fact.cause is some(cause) { cause < decision_count }
  }
}

// If any new scene that picks up a choice could play on any roof downwind, the turn has such a
// scene.
spec fn misses_no_thread(
  turn: Turn,
  library: [Scene],
  neighborhood: Neighborhood,
  played: [Casting],
) -> Bool {
  every option: Casting {
    if library.has(option.scene)
        and turn.wind.carries(turn.from, option.roof)
        and may_play(option, neighborhood)
        and is_new_thread(option, neighborhood.facts, played) {
      is_new_thread(turn.casting, neighborhood.facts, played)
    }
  }
}

pub fn Story.new(library: Library, seed: Int) -> Story {
  claim never panics
  claim terminates
  claim result.decisions.is_empty() and result.current is not none
  claim result.library == library

  var rng = random.new(seed), neighborhood = Neighborhood.at_dawn()
  launch = Roof.all[rng.below(Roof.all.size)]
  breeze = Wind.all[rng.below(Wind.all.size)]
  first = fly(library, :nine, launch, breeze, [], edit neighborhood, edit rng)
  Story { library, rng, neighborhood, decisions: [], current: first }
}

// Takes one of the current scene's choices, counting from 0, and cuts the string.
pub fn Story.decide(edit self, picked: Size) {
  require @current is some(turn) and picked < turn.casting.scene.choices.size

  claim never panics except [prose.fill]
  claim terminates

  // Exactly this decision is recorded, and no earlier one is changed.
  claim old @current is some(turn) and @decisions == old @decisions + [Decision { turn, picked }]
  claim (@current is none) == (@decisions.size >= Hour.all.size)
  claim @library == old @library

  // The changes that happen are those of the choice that was picked: each once, and in order.
  claim before apply(change, turn, cause, _) {
    old @current == turn
      and cause == (old @decisions).size
      and turn.casting.scene.choices[picked].changes.get(apply.calls.size) == change
  }

  claim old @current is some(turn)
    and apply.calls.size == turn.casting.scene.choices[picked].changes.size

  // What doesn't concern anyone in the scene is left as it was.
  claim old @current is some(turn)
    and spares_others(turn, old @neighborhood.facts, @neighborhood.facts)

  turn = @current.take() else panic("decide requires a current scene")
  for done, change in turn.casting.scene.choices[picked].changes {
    invariant apply.calls.size == done
    invariant are_caused_within(@neighborhood.facts, @decisions.size + 1)
    invariant is_dawn_first(@neighborhood.facts)
    invariant spares_others(turn, old @neighborhood.facts, @neighborhood.facts)

    apply(change, turn, @decisions.size, edit @neighborhood.facts)
  }

  @decisions.push(Decision { turn, picked })
  hour = Hour.all.get(@decisions.size) else return
  played = @decisions.map(decision => decision.turn.casting)
  @current =
    fly(@library, hour, turn.casting.roof, turn.wind, played, edit @neighborhood, edit @rng)
}

spec fn spares_others(turn: Turn, before: [Fact], after: [Fact]) -> Bool {
  every fact in before {
    after.has(fact) or any person in turn.casting.cast { fact.involves(person) }
  }
}

// Every scene that the reader has been shown, including one that they haven't answered.
pub fn Story.turns(self) -> List<Turn> {
  var turns = @decisions.map(decision => decision.turn)
  if @current is some(turn) { turns.push(turn) }
  turns
}

// Lets an hour pass, in which the wind shifts and people move, and finds where the kite lands.
fn fly(
  library: Library,
  hour: Hour,
  from: Roof,
  last_wind: Wind,
  played: [Casting],
  edit neighborhood: Neighborhood,
  edit rng: random.Rng,
) -> Turn {
  claim never panics
  claim result.from == from and result.wind.carries(from, result.casting.roof)
  claim may_play(result.casting, neighborhood)
  claim result.hour == hour
    and if is_dawn_first(neighborhood.facts) { is_grounded(result, neighborhood.facts) }
  claim is_within_quarter_turn(result.wind, last_wind)
  claim neighborhood.facts == old neighborhood.facts and is_every_house_minded(neighborhood.visits)
  claim if played.last() is some(last) {
    neighborhood.roof_of(last.cast[0]) == (old neighborhood).roof_of(last.cast[0])
  }

  claim if is_dawn_first(neighborhood.facts) {
    misses_no_thread(result, library, neighborhood, played)
  }

  wind = last_wind.next(from, edit rng)
  downwind = wind.roofs_downwind(from)
  neighborhood.mingle(played.last()?.lead(), downwind, edit rng)
  proof has_a_scene(library, downwind, neighborhood)
  casting = director.next_scene(library, downwind, neighborhood, played, edit rng)
    else panic("no roof is empty, and the library has a scene that anyone can play alone")
  Turn { hour, from, wind, casting, grounds: casting.grounds(neighborhood.facts) }
}

proof fn has_a_scene(library: Library, roofs: [Roof], neighborhood: Neighborhood) {
  require roofs.size > 0, is_every_house_minded(neighborhood.visits)
  claim any option: Casting {
    library.has(option.scene) and roofs.has(option.roof) and may_play(option, neighborhood)
  }

  roof = roofs[0]
  if library.first_where(scene => scene.is_for_anyone()) is some(scene)
      and Person.all.first_where(person => neighborhood.roof_of(person) == roof) is some(person) {
    prove may_play(Casting { scene, roof, cast: [person] }, neighborhood)
  }
}
