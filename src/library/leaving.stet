// An offer from far away. The matter is what's on offer.
import /src/scenes { Choice, Scene, grown, older }

pub const all: List<Scene> = [the_letter, slack, lost_property, the_reply, two_strings]

const the_letter = Scene {
  title: "The Letter",
  roles: [[:has(:leaving)], [:family_of(:lead), :aged(older), :at_peace_with(:lead)]],
  passage: """
    The letter has been in your pocket for nineteen days. It offers you <matter>, and it wants a
    reply by tomorrow.

    <other> is taping your fingers for the string, one by one, as <other.he> has every Uttarayan
    since you could stand. "Next year we'll buy the better tape," <other.he> says. "Remind me, next
    year."
    """,
  choices: [
    Choice {
      label: "Take out the letter.",
      outcome: """
        <other> reads it twice, at arm's length. "They have spelled your name right," <other.he>
        says. Then <other.he> goes back to your hand, and tapes a finger that's already done.
        """,
      memory: "showed <other> the letter offering you <matter>",
      changes: [:ends(:lead, :leaving), :gains_for(:other, :torn, :lead)],
    },
    Choice {
      label: "Say, \"I'll remind you.\"",
      outcome: """
        <other> pats your hand, and is happy. You push the letter down in your pocket, though with
        taped fingers you can't feel how far.
        """,
      memory: "let <other> go on planning next year, and kept the letter in your pocket",
      changes: [:ends(:lead, :leaving), :gains(:lead, :hiding)],
    },
  ],
}

const slack = Scene {
  title: "Pull or Slack",
  roles: [[:has_for(:torn, :other)], []],
  passage: """
    There are two ways to win a kite fight, and the city has argued about them forever: you pull in
    hard, or you let the string run. It's much the same with families.

    <other> hasn't said another word about the offer. <other.He> is being helpful, which is
    unbearable. You have been through the house in your mind, room by room, with <other.him> not in
    it. And you know that if you asked, <other.he> might stay.
    """,
  choices: [
    Choice {
      label: "Let the string run.",
      outcome: """
        "You'll need a proper suitcase," you say. "The blue one's zip is gone." <other> puts
        <other.his> forehead on your shoulder, and you go on about the zip for as long as you can.
        """,
      memory: "gave <other> your blessing to go",
      changes: [:ends(:lead, :torn), :gains(:other, :going)],
    },
    Choice {
      label: "Tell the truth: you need <other.him> here.",
      outcome: """
        You have never asked <other.him> for anything, and you do it badly. "I'll think," says
        <other>, very gently. It feels less like winning than you had expected.
        """,
      memory: "asked <other> to stay",
      changes: [:ends(:lead, :torn), :gains_for(:other, :held_back, :lead)],
    },
  ],
}

const lost_property = Scene {
  title: "Lost Property",
  roles: [[:aged(grown), :neighbor_of(:other), :at_peace_with(:other)], [:has(:hiding)]],
  passage: """
    A folded paper is skating across the tiles, and you stamp on it. You don't mean to read it. It
    offers somebody <matter>, and the reply is due tomorrow.

    Across the roof, <other> pats one pocket, then the other, and turns gray. Then <other.he> sees
    your foot. "They don't know at home," <other.he> whispers. "I can't find the right moment."
    """,
  choices: [
    Choice {
      label: "Hold out your phone. \"Say yes first. Find the moment after.\"",
      outcome: """
        It takes <other> four tries to type one line. There's a small whoosh. <other.He> stares at
        you like someone who has stepped off a roof and found another roof there.
        """,
      memory: "lent <other> your phone to accept <matter>",
      changes: [:ends(:other, :hiding), :gains(:other, :bolting)],
    },
    Choice {
      label: "Hand it back. \"I haven't got my glasses.\"",
      outcome: """
        You don't wear glasses, and <other> knows it. <other.He> buttons the letter into a safer
        pocket. It's still <other.his> own to answer, and that seems to weigh something.
        """,
      memory: "gave <other> back a lost letter, and kept the secret",
      changes: [:gains_about(:other, :grateful, :lead, "keeping a secret")],
    },
  ],
}

const the_reply = Scene {
  title: "The Reply",
  roles: [[:has_for(:held_back, :other)], []],
  passage: """
    You have written both replies on your phone, and they're the same length. One accepts <matter>.

    From here you can see your school, your dentist, and the step where you broke your arm. You can
    see <other>, who asked you to stay, and is now pretending to be interested in a pigeon. It would
    be simpler if you didn't love any of it.
    """,
  choices: [
    Choice {
      label: "Send the yes.",
      outcome: """
        You go straight over and tell <other>, before you can be a coward. <other.He> nods at the
        pigeon. After a while, <other.he> asks whether it gets cold there.
        """,
      memory: "accepted <matter>, though <other> had asked you to stay",
      changes: [:ends(:lead, :held_back), :gains(:lead, :bolting)],
    },
    Choice {
      label: "Send the no.",
      outcome: """
        You wait to feel like a prisoner, and feel instead like someone who lives here. "I chose
        it," you tell <other>. "So you're not to be grateful." <other.He> is, though.
        """,
      memory: "turned down <matter>, to stay near <other>",
      changes: [:ends(:lead, :held_back), :gains(:lead, :staying)],
    },
  ],
}

const two_strings = Scene {
  title: "Two Strings",
  roles: [[:has(:leaving), :has_for(:courting, :other)], []],
  passage: """
    <other> has been happy for some hours now, and has got as far as planning February.

    You haven't yet mentioned the letter in your pocket, which offers you <matter>. Yesterday it was
    the only thing that you wanted. It's just like this lane to wait twenty years, and then give you
    a reason to stay.
    """,
  choices: [
    Choice {
      label: "Say that you're going, and ask <other.him> to wait.",
      outcome: """
        <other> is quiet for the length of a song. "I waited a year just to tell you," <other.he>
        says. "It turns out that I'm good at it."
        """,
      memory: "asked <other> to wait for you while you went away",
      changes: [:ends(:lead, :leaving), :gains_for(:lead, :spoken_for, :other)],
    },
    Choice {
      label: "Tear a strip off the letter, and patch the kite with it.",
      outcome: """
        It's good, thick paper. "What was that?" asks <other>. You say that you'll tell <other.him>
        one day, when it's a funny story, and ask to hear the rest of February.
        """,
      memory: "gave up <matter>, to be near <other>",
      changes: [:ends(:lead, :leaving), :gains(:lead, :staying)],
    },
  ],
}
