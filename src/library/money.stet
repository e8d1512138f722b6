// Debts that can't be mentioned, and businesses that haven't been started.
import /src/scenes { Choice, Scene, grown, older }

pub const all: List<Scene> = [
  the_sum,
  the_steel_cupboard,
  face_down,
  the_calendar,
  halves,
  waste_paper,
]

const the_sum = Scene {
  title: "The Sum",
  roles: [
    [:has(:in_debt)],
    [:aged(older), :neighbor_of(:lead), :at_peace_with(:lead), :lacks(:in_debt)],
  ],
  passage: """
    Your phone buzzes again, and you don't need to look. It's about <matter>: sixty thousand rupees
    by Monday, festival or no festival. Nobody at home knows how bad it is.

    <other> settles on the parapet beside you, peeling an orange, and hands you half. <other.He> is
    known to have something put by. "And how's business?" <other.he> asks, as one does.
    """,
  choices: [
    Choice {
      label: "Answer the question.",
      outcome: """
        You have never said the number aloud before. <other> doesn't flinch, or say that it will be
        all right. <other.He> writes it on <other.his> palm. "Let me think," <other.he> says.
        """,
      memory: "asked <other> for help with <matter>",
      changes: [:gains_for(:other, :asked_for_money, :lead)],
    },
    Choice {
      label: "\"Never better!\" Send down for ice cream for the whole roof.",
      outcome: """
        It costs eleven hundred rupees, and they give you three cheers. For as long as the ice cream
        lasts, you almost believe it yourself.
        """,
      memory: "told <other> that business was never better, and bought everyone ice cream",
      changes: [:gains(:lead, :pretending)],
    },
  ],
}

const the_steel_cupboard = Scene {
  title: "The Steel Cupboard",
  roles: [[:has_for(:asked_for_money, :other)], [:has(:in_debt)]],
  passage: """
    You have slipped home, and opened the steel cupboard, and counted. It's there, under the good
    shawls, with a little over. It's for the roof, which won't stand another monsoon.

    Your grandmother used to say that if you lend to a neighbor you lose the money and the neighbor.
    She also never once refused. <other> is carefully not looking at you.
    """,
  choices: [
    Choice {
      label: "Hand it over, in a sweet box.",
      outcome: """
        "Just some homemade things," you say loudly. <other> feels the weight of the box, and has to
        turn and face the wall. You can put a bucket under a roof.
        """,
      memory: "lent <other> your roof money, disguised as a box of sweets",
      changes: [
        :ends(:lead, :asked_for_money),
        :ends(:other, :in_debt),
        :gains(:other, :solvent),
        :gains_about(:other, :grateful, :lead, "a very heavy box of sweets"),
      ],
    },
    Choice {
      label: "Say no. Your own house has to come first.",
      outcome: """
        "Of course," says <other>. "Forget that I spoke." You're quite right, and you both know it.
        But <other.he> told you the number, and it will be hard to forgive you for knowing it.
        """,
      memory: "refused <other> a loan, and kept a roof over your own family",
      changes: [
        :ends(:lead, :asked_for_money),
        :gains_about(:other, :resents, :lead, "the sixty thousand rupees"),
      ],
    },
  ],
}

const face_down = Scene {
  title: "Face Down",
  roles: [[:aged(grown), :family_of(:other)], [:has(:pretending)]],
  passage: """
    <other> has been laughing all day, and you have known that laugh long enough to be frightened.
    When <other.his> phone buzzes on the parapet, you turn it over.

    It's about <matter>. There are fourteen messages, and they get shorter. You put the phone back
    just as it was. You do own one thing that's worth money: a gold chain, which you have never
    taken off.
    """,
  choices: [
    Choice {
      label: "Sit <other.him> down. \"How much?\"",
      outcome: """
        <other> starts the laugh, and can't finish it. Then it all comes out, back to last March.
        You don't have an answer, but you have a pen, and you turn a kite over and begin a list.
        """,
      memory: "made <other> tell you the truth about <matter>",
      changes: [:ends(:other, :pretending), :gains_for(:other, :confiding, :lead)],
    },
    Choice {
      label: "Leave <other.him> <other.his> pride, and undo the clasp.",
      outcome: """
        Your neck feels cold and bare. Tomorrow the debt will turn out to have been a clerical
        error. "Enjoying yourself?" calls <other>, and you call back that you are.
        """,
      memory: "took off your gold chain, to pay <other>'s debt in secret",
      changes: [:gains_for(:lead, :sacrificing, :other)],
    },
  ],
}

const the_calendar = Scene {
  title: "The Back of the Calendar",
  roles: [
    [:has(:venture)],
    [:aged(older), :neighbor_of(:lead), :at_peace_with(:lead), :lacks(:in_debt)],
  ],
  passage: """
    You reach up with the kite, and a page of an old calendar falls out of your clothes. On the back
    of it, in your smallest writing, is <matter>: the rent, the prices, the first six months, even
    the name.

    <other> picks it up. "What's all this arithmetic?" <other.he> asks. You have worked on it for
    two years, and no other eyes have ever been on it.
    """,
  choices: [
    Choice {
      label: "Explain it, from the top.",
      outcome: """
        You talk for twenty minutes, with gestures. <other> asks two hard questions, and you have
        the answers to both. <other.He> gives back the page rather slowly.
        """,
      memory: "showed <other> your plans for <matter>",
      changes: [:gains_for(:other, :tempted, :lead)],
    },
    Choice {
      label: "\"The milkman's bill.\" Take it back.",
      outcome: """
        "You drink a lot of milk," says <other>. You laugh, and to show how little it matters, you
        drop the page on the pile of scrap paper.
        """,
      memory: "told <other> that your great plan was the milkman's bill",
      changes: [:ends(:lead, :venture), :gains(:lead, :shelved)],
    },
  ],
}

const halves = Scene {
  title: "Halves",
  roles: [[:has_for(:tempted, :other)], [:has(:venture)]],
  passage: """
    You have lost two kites through thinking about <other>'s figures. This is Ahmedabad, where
    babies are born knowing the wholesale price, and still you can't find the hole in them. There
    really is room in this lane for <matter>.

    You have been sensible all your life, and it has gone well, and you are a little tired of it.
    """,
  choices: [
    Choice {
      label: "Offer to go halves.",
      outcome: """
        "Sixty-forty," says <other> at once, and you know that you have picked the right partner.
        You settle at fifty-five, and seal it with a piece of brittle snapped not quite in two.
        """,
      memory: "went into business with <other>",
      changes: [
        :ends(:lead, :tempted),
        :ends(:other, :venture),
        :gains_for(:lead, :partners, :other),
      ],
    },
    Choice {
      label: "Stay out of it, but pay in advance as the first customer.",
      outcome: """
        You count out five hundred and one rupees, the one for luck. "But I haven't started," says
        <other>. "You have now," you say. "I'll want a receipt."
        """,
      memory: "made yourself <other>'s first customer",
      changes: [:ends(:lead, :tempted), :ends(:other, :venture), :gains(:other, :in_business)],
    },
  ],
}

const waste_paper = Scene {
  title: "Waste Paper",
  roles: [[:at_peace_with(:other)], [:has(:shelved)]],
  passage: """
    Somebody has handed you peanuts in a cone of old calendar, and as you eat your way down, you
    read it. It's a plan for <matter>. It's all there, down to the color of the door, and the
    handwriting is <other>'s.

    By the last peanut you want very much for it to exist. <other> is sitting by the stairs, looking
    at nothing.
    """,
  choices: [
    Choice {
      label: "Get up on something, and announce the grand opening.",
      outcome: """
        <other> tries to pull you down by the ankle. But someone on the next roof shouts, "What
        time?" and someone else wants to know the prices, and <other> hears <other.his> own voice
        answering.
        """,
      memory: "announced <other>'s new business to the whole lane, without asking",
      changes: [:ends(:other, :shelved), :gains(:other, :in_business)],
    },
    Choice {
      label: "Smooth it out, write \"10/10\" on it, and slip it back.",
      outcome: """
        You watch <other> find it. <other.He> looks all round the roof, and you look hard at the
        sky. When you look again, <other.he> is brushing off the salt.
        """,
      memory: "rescued <other>'s plan from the peanuts, and gave it full marks",
      changes: [:ends(:other, :shelved), :gains(:other, :encouraged)],
    },
  ],
}
