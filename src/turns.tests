import ./feelings { Fact }
import ./helpers { scene_for, turn_with }
import ./scenes { Choice, Scene }

test "a decision fits a scene about another matter only if the reader isn't told of that" {
  fact = Fact { who: :rupa, feeling: :resents, toward: :kinjal, about: "the jar" }
  quiet = scene_for([[]])
  choice = quiet.choices[0]
  scene = each(
    quiet,
    Scene { ..quiet, passage: "<matter>" },
    Scene { ..quiet, choices: [Choice { ..choice, label: "<matter>" }, choice] },
    Scene { ..quiet, choices: [Choice { ..choice, outcome: "<matter>" }, choice] },
    Scene { ..quiet, choices: [Choice { ..choice, memory: "<matter>" }, choice] },
  )
  turn = turn_with([:rupa], [fact], scene)
  other = Turn { ..turn, grounds: [Fact { ..fact, about: "the wall" }] }
  decision = Decision { turn, picked: 0 }
  expect decision.fits(turn) and decision.fits(other) == (scene == quiet)
}
