// Picks the next scene from all those that could play.
import random
import ./casting { Casting, castings, may_play, picks_up_a_choice }
import ./feelings { Fact, is_dawn_first }
import ./neighborhood { Neighborhood }
import ./roofs { Roof }
import ./scenes { Scene }

// How much the story wants a casting, from least to most.
type Appeal =
  | repeat
  | last_resort
  | fresh
  | familiar      // It draws on the troubles of someone whom the reader has met.
  | continuation  // It draws on something that a decision of the reader's brought about.

// It picks up one of the reader's choices, in a scene that hasn't played today.
pub spec fn is_new_thread(casting: Casting, facts: [Fact], played: [Casting]) -> Bool {
  picks_up_a_choice(casting, facts)
    and every earlier in played { earlier.scene.title != casting.scene.title }
}

fn is_repeat(casting: Casting, played: [Casting]) -> Bool {
  played.any(earlier => earlier.scene.title == casting.scene.title)
}

fn continues_a_choice(casting: Casting, facts: [Fact]) -> Bool {
  claim if is_dawn_first(facts) { result == picks_up_a_choice(casting, facts) }

  casting.grounds(facts).any(fact => fact.cause is not none)
}

fn is_familiar(casting: Casting, facts: [Fact], played: [Casting]) -> Bool {
  met = played.flat_map(earlier => earlier.cast)
  casting.grounds(facts).any(fact => met.any(person => fact.involves(person)))
}

fn appeal(casting: Casting, facts: [Fact], played: [Casting]) -> Appeal {
  if is_repeat(casting, played) { return :repeat }
  if continues_a_choice(casting, facts) { return :continuation }
  if casting.scene.is_last_resort { return :last_resort }
  if is_familiar(casting, facts, played) { :familiar } else { :fresh }
}

// Between castings with the same appeal, someone who hasn't had the kite yet goes first.
fn score(casting: Casting, facts: [Fact], played: [Casting]) -> Int {
  is_new_lead = played.all(earlier => earlier.lead() != casting.lead())
  2 * Int(appeal(casting, facts, played)) + if is_new_lead { 1 } else { 0 }
}

// Returns the options that the story wants most.
fn favorites(options: [Casting], facts: [Fact], played: [Casting]) -> List<Casting> {
  claim result.is_empty() == options.is_empty()
  claim every chosen in result { options.has(chosen) }

  // A chance to continue one of the reader's choices in a new scene is never passed up.
  claim if is_dawn_first(facts) and any option in options { is_new_thread(option, facts, played) } {
    every chosen in result { is_new_thread(chosen, facts, played) }
  }

  best = options.max_by(casting => score(casting, facts, played)) else return []
  best_score = score(best, facts, played)
  options.filter(casting => score(casting, facts, played) == best_score)
}

// Draws a scene first and then its cast, so that a scene which many people could play is no
// likelier than one which needs a certain pair.
fn draw(options: [Casting], edit rng: random.Rng) -> Casting? {
  claim (result is none) == options.is_empty()
  claim if result is some(chosen) { options.has(chosen) }

  title = try rng.choice(Set.of(options.map(casting => casting.scene.title)).keys())
  rng.choice(options.filter(casting => casting.scene.title == title))
}

// Returns the scene to play next on one of these roofs, or none if no scene can be cast there.
pub fn next_scene(
  library: [Scene],
  roofs: [Roof],
  neighborhood: Neighborhood,
  played: [Casting],
  edit rng: random.Rng,
) -> Casting? {
  claim if result is some(chosen) { roofs.has(chosen.roof) and may_play(chosen, neighborhood) }

  claim every option: Casting {
    if library.has(option.scene) and roofs.has(option.roof) and may_play(option, neighborhood) {
      result is not none
    }
  }

  // If a new scene that continues one of the reader's choices can play, then such a scene does.
  // A Story's facts always have those from dawn first.
  claim every option: Casting {
    if is_dawn_first(neighborhood.facts)
        and library.has(option.scene)
        and roofs.has(option.roof)
        and may_play(option, neighborhood)
        and is_new_thread(option, neighborhood.facts, played) {
      result is some(chosen) and is_new_thread(chosen, neighborhood.facts, played)
    }
  }

  draw(favorites(playable(library, roofs, neighborhood), neighborhood.facts, played), edit rng)
}

// Returns every way to play any of the scenes on any of the roofs.
fn playable(library: [Scene], roofs: [Roof], neighborhood: Neighborhood) -> List<Casting> {
  claim every option in result { roofs.has(option.roof) and may_play(option, neighborhood) }
  claim every option: Casting {
    if library.has(option.scene) and roofs.has(option.roof) and may_play(option, neighborhood) {
      result.has(option)
    }
  }

  roofs.flat_map(roof => library.flat_map(scene => castings(scene, roof, neighborhood)))
}
