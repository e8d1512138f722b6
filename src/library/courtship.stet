// Falling in love where eight families can watch. From `courting` on, the matter is the
// sweetheart's name.
import /src/scenes { Choice, Scene, older }

pub const all: List<Scene> = [
  holding_the_reel,
  an_answer,
  pencil_on_paper,
  behind_the_tank,
  common_knowledge,
  the_stairs,
]

const holding_the_reel = Scene {
  title: "Holding the Reel",
  roles: [[:has_for(:sweet_on, :other), :at_peace_with(:other)], []],
  passage: """
    Everyone knows what it means when you ask somebody to hold your reel, so you have spent a year
    not asking <other>. Now <other.he> has come over to look at the yellow kite, and is standing so
    near that you can smell the guava <other.he> has been eating.

    "Well?" <other.he> says. "Are you going to fly it, or adopt it?" There's a stub of pencil in
    your pocket. There's a sentence in your mouth.
    """,
  choices: [
    Choice {
      label: "Say the sentence.",
      outcome: """
        You say it just as the nearest loudspeaker pauses between songs. <other> goes perfectly
        still. "Give me until this evening," <other.he> says, and walks into the washing line.
        """,
      memory: "told <other> how you felt, rather more loudly than you had planned",
      changes: [:ends(:lead, :sweet_on), :gains_for(:other, :asked, :lead)],
    },
    Choice {
      label: "Write it on the kite, and leave it to the wind.",
      outcome: """
        "Just checking the spine," you say, and write <other.his> name, four more words and your
        initial, very small, along the bamboo. It's the bravest cowardly thing you have ever done.
        """,
      memory: "wrote to <other> on the kite, and trusted the wind to deliver it",
      changes: [:ends(:lead, :sweet_on), :gains_for(:other, :written_to, :lead)],
    },
  ],
}

const an_answer = Scene {
  title: "An Answer",
  roles: [[:has_for(:asked, :other)], []],
  passage: """
    You said this evening, but here is <other> already, winding string onto a reel with tremendous
    attention. It's the same string that <other.he> has just unwound.

    You have known <other.him> since you both had scabs on your knees. You have been trying all day
    to see <other.him> as a stranger would, and you keep seeing the scabs, and you can't tell whether
    that's a reason against or the whole reason for.
    """,
  choices: [
    Choice {
      label: "Ask <other.him> to hold your reel.",
      outcome: """
        <other> drops it. It bounces off the parapet and falls three floors, unwinding all the way,
        and neither of you looks to see where it lands.
        """,
      memory: "said yes to <other>",
      changes: [:ends(:lead, :asked), :gains_about(:lead, :courting, :other, "<other>")],
    },
    Choice {
      label: "Say no, as kindly as it can be said.",
      outcome: """
        It can't be said very kindly, it turns out. <other> nods many times, and says that it's
        good to know, and that <other.he> thinks someone is calling <other.him>. Nobody is.
        """,
      memory: "gave <other> an honest no",
      changes: [:ends(:lead, :asked), :gains(:other, :pining)],
    },
  ],
}

const pencil_on_paper = Scene {
  title: "Pencil on Paper",
  roles: [[:has_for(:written_to, :other)], []],
  passage: """
    You turn the kite over to check the bridle, and there's your own name, in pencil, along the
    spine. There are four more words, and an initial.

    Of all the roofs in Ahmedabad. You look up. <other> has seen what you're holding, and appears to
    be trying to get behind a tulsi plant one foot high.
    """,
  choices: [
    Choice {
      label: "Borrow a pencil, and write \"Same.\"",
      outcome: """
        You have to borrow it from <other>, which spoils the suspense. <other.He> reads your one
        word for about as long as it would take to read a newspaper.
        """,
      memory: "found <other>'s message on the kite, and wrote back",
      changes: [:ends(:lead, :written_to), :gains_about(:lead, :courting, :other, "<other>")],
    },
    Choice {
      label: "Rub it out with your thumb, so that nobody can tease <other.him>.",
      outcome: """
        It comes off easily. "Only a smudge," you call. <other> understands the answer, and the
        kindness, and would rather have had just one of them.
        """,
      memory: "rubbed out <other>'s message before anyone else could read it",
      changes: [:ends(:lead, :written_to), :gains(:other, :pining)],
    },
  ],
}

const behind_the_tank = Scene {
  title: "Behind the Water Tank",
  roles: [[:aged(older), :at_peace_with(:other)], [:has(:pining)]],
  passage: """
    You go behind the water tank to get out of the wind, and find <other> there already, sitting on
    a bucket. "Dust," <other.he> explains, wiping <other.his> face.

    You know that dust. You got some in your own eyes once, on a railway platform at Nadiad, and you
    have never told a soul.
    """,
  choices: [
    Choice {
      label: "Tell <other.him> about Nadiad.",
      outcome: """
        It takes six minutes, all those years of it. <other> stares as though the water tank had
        spoken. "And did you get over it?" "Most days," you say, and <other.he> moves up on the
        bucket.
        """,
      memory: "told <other> about an old heartbreak that you had never told to anyone",
      changes: [
        :ends(:other, :pining),
        :gains(:other, :mending),
        :gains_about(:other, :grateful, :lead, "a talk behind the water tank"),
      ],
    },
    Choice {
      label: "Agree that it's dust, and give <other.him> a job.",
      outcome: """
        You fetch the worst tangle of string on the roof. <other> picks at it, then frowns at it,
        and then, for whole minutes together, thinks about nothing else.
        """,
      memory: "asked <other> no questions, and prescribed a tangle of string",
      changes: [:ends(:other, :pining), :gains(:other, :mending)],
    },
  ],
}

const common_knowledge = Scene {
  title: "Common Knowledge",
  roles: [[:aged(older), :family_of(:other)], [:has(:courting)]],
  passage: """
    Three people have now congratulated you, and one has offered condolences. That's how you learn
    about <other> and <matter>.

    Never mind what you think of <matter>. They cook differently in that house, and pray
    differently, and you can already hear what the relatives will say. <other> is in front of you
    with <other.his> chin up, just as <other.he> stood at four years old, beside something broken.
    """,
  choices: [
    Choice {
      label: "Ask what <matter> likes to eat.",
      outcome: """
        <other> has prepared for every question but that one. "Bhindi," <other.he> says at last,
        and bursts into tears. The relatives will need something to talk about in any case.
        """,
      memory: "told <other> to bring <matter> to dinner",
      changes: [:gains(:other, :approved)],
    },
    Choice {
      label: "Say that it has to stop.",
      outcome: """
        You hear it come out in your own father's voice. <other> doesn't argue, which is new, and
        which frightens you more than shouting would.
        """,
      memory: "forbade <other> to see <matter>",
      changes: [:gains_for(:other, :forbidden, :lead)],
    },
  ],
}

const the_stairs = Scene {
  title: "At the Top of the Stairs",
  roles: [[:has_for(:forbidden, :other)], []],
  passage: """
    <other> has brought you a plate, with all the best pieces picked out, and has put it down near
    you as one feeds a stray cat. It isn't an apology. It's what your family has instead.

    <other.He> looks older than <other.he> did at breakfast. You could win this, you realize, and
    you could do it now. You think about <matter>, and about the plate.
    """,
  choices: [
    Choice {
      label: "Say that you love them both, and are giving up neither.",
      outcome: """
        Your voice shakes, but it gets to the end. <other> looks at the sky for a long time. "Eat,"
        <other.he> says. "It's getting cold." It isn't yes. You notice that it isn't no.
        """,
      memory: "told <other> that you would not give up <matter>",
      changes: [:ends(:lead, :forbidden), :gains_for(:lead, :defiant, :other)],
    },
    Choice {
      label: "Offer to wait a year, for a real blessing.",
      outcome: """
        "A year," says <other>, "and then not one word against it." You shake hands like two
        merchants. Each of you feels sorry for the other, for having made such a bad bargain.
        """,
      memory: "promised <other> that you would wait a year for <matter>",
      changes: [:ends(:lead, :forbidden), :gains_for(:lead, :patient, :other)],
    },
  ],
}
