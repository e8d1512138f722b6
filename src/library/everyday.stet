// Small things that can happen to almost anyone, and the favors and slights that they leave behind.
import /src/scenes { Choice, Scene, older }

pub const all: List<Scene> = [a_moment_alone, the_last_jalebi]

// Anyone can play this alone, so there's always a scene for the kite to land in.
const a_moment_alone = Scene {
  title: "A Tear in the Paper",
  roles: [[]],
  is_last_resort: true,
  passage: """
    The kite has a tear beside its spine, as long as your finger. Nobody is looking your way, and
    for the first time today nobody wants anything from you. There's tape in your pocket, which
    would take a moment. There's also a spoonful of cooked rice on a plate, which is how you were
    taught, and which would mean sitting quite still while it dries.
    """,
  choices: [
    Choice {
      label: "Mend it with rice, and sit a while.",
      outcome: """
        You crush four grains under your thumb and smooth the paper down. Then you sit against the
        warm wall and listen to six million people enjoying themselves.
        """,
      memory: "mended the kite with cooked rice, and sat still while it dried",
      changes: [],
    },
    Choice {
      label: "Tape it, and don't waste the wind.",
      outcome: "It's an ugly repair, and it buzzes like a hornet. You find that you like the noise.",
      memory: "slapped tape on the kite so as not to waste the wind",
      changes: [],
    },
  ],
}

const the_last_jalebi = Scene {
  title: "The Last Jalebi",
  roles: [[:at_home, :aged(older)], [:visiting, :at_peace_with(:lead)]],
  is_last_resort: true,
  passage: """
    You queued for those jalebis at six this morning, and you have handed round every one but the
    last. That one you hid under a steel bowl, for when you finally sat down.

    You have finally sat down. And here is <other>, a guest on your roof, looking at the empty box
    and saying bravely that <other.he> wasn't really hungry.
    """,
  choices: [
    Choice {
      label: "Lift the bowl.",
      outcome: """
        "I kept one for you," you say, and by the time that <other> has licked <other.his> fingers
        it feels almost true.
        """,
      memory: "gave <other> the last jalebi, which you had hidden for yourself",
      changes: [:gains_about(:other, :grateful, :lead, "the last jalebi")],
    },
    Choice {
      label: "Wait until <other.he> looks away.",
      outcome: """
        It's the best thing that you have eaten all year. When you open your eyes, <other> is
        looking at the syrup on your chin.
        """,
      memory: "ate the last jalebi behind <other>'s back",
      changes: [:gains_about(:other, :resents, :lead, "the last jalebi")],
    },
  ],
}
