import random
import ./helpers { scene_for }
import ./people { Person }

fn pick(
  library: [Scene],
  roofs: [Roof],
  day: Neighborhood,
  played: [Casting],
  seed: Int,
) -> Casting {
  var rng = random.new(seed)
  next_scene(library, roofs, day, played, edit rng) else panic("the test's scenes can be cast")
}

fn starring(lead: Person, scene: Scene) -> Casting {
  Casting { scene, roof: lead.home, cast: [lead] }
}

test "a scene that continues a choice wins, on any roof in reach, but only once" (seed: Int) {
  var day = Neighborhood.at_dawn()
  day.facts.push(Fact { who: :tuli, feeling: :resents, toward: :kanu, cause: 0 })
  quarrel = scene_for([[:has(:resents)]], "Quarrel")
  library = [scene_for([[]], "Anyone"), quarrel]
  expect pick(library, [:desai, :das], day, [], seed) == starring(:tuli, quarrel)
  expect pick(library, [:desai], day, [], seed).roof == :desai
  expect pick(library, [:das], day, [starring(:kanu, quarrel)], seed).scene.title == "Anyone"
}

test "failing that, the troubles of someone already met come first" (seed: Int) {
  letter = scene_for([[:has(:leaving)]], "Letter")
  played = [starring(:neha, scene_for([[]], "Earlier"))]
  expect pick([scene_for([[]]), letter], Roof.all, Neighborhood.at_dawn(), played, seed)
    == starring(:neha, letter)
}

test "someone is met in any role, and a trouble is also its target's" (seed: Int) {
  played = [Casting { scene: scene_for([[], []], "Earlier"), roof: :shah, cast: [:tirth, :nilesh] }]
  quarrel = scene_for([[:has(:resents)]], "Quarrel")
  expect pick([scene_for([[]]), quarrel], Roof.all, Neighborhood.at_dawn(), played, seed)
    == starring(:mukesh, quarrel)
}

test "a last resort gives way to any new scene, and a repeat to a last resort" (seed: Int) {
  filler = Scene { ..scene_for([[]], "Filler"), is_last_resort: true }
  usual = scene_for([[]], "Usual")
  day = Neighborhood.at_dawn()
  expect pick([filler, usual], [:das], day, [], seed).scene == usual
  expect pick([filler, usual], [:das], day, [starring(:kanu, usual)], seed).scene == filler
}

test "someone new gets the kite if all else is equal" (seed: Int) {
  earlier = scene_for([[]], "Earlier")
  played = [starring(:subir, earlier), starring(:tuli, earlier)]
  expect pick([scene_for([[]])], [:das], Neighborhood.at_dawn(), played, seed).lead() == :mitali
}

test "there's no scene if nobody fits" {
  var rng = random.new(1)
  library = [scene_for([[:visiting]])]
  expect next_scene(library, Roof.all, Neighborhood.at_dawn(), [], edit rng) is none
}
