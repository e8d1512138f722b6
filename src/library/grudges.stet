// Quarrels between neighbors. These suit a grudge of thirty years or of one hour.
import /src/scenes { Choice, Scene, young }

pub const all: List<Scene> = [
  ground_glass,
  the_plate,
  the_other_half,
  crossed_strings,
  the_messenger,
  the_convert,
]

const ground_glass = Scene {
  title: "Ground Glass",
  roles: [[:has_for(:resents, :other)], []],
  passage: """
    <other>'s reel jumps, and the string runs through <other.his> fingers. Fighting string is coated
    in ground glass, and it opens a knuckle as neatly as an envelope. <other.He> looks around for
    help. The nearest person with a clean handkerchief is you.

    You haven't said a civil word to <other.him> since the business of <matter>. You have a speech
    about it, word perfect, and <other.he> has never been less able to walk away.
    """,
  choices: [
    Choice {
      label: "Bind up the hand, and say nothing.",
      outcome: """
        You tie it a little tighter than it needs. <other> waits for the speech, and when it doesn't
        come, <other.he> looks more wounded than before. "I'll wash the handkerchief," <other.he>
        says.
        """,
      memory: "bound up <other>'s hand, and swallowed your speech about <matter>",
      changes: [:ends(:lead, :resents), :gains_for(:other, :disarmed, :lead)],
    },
    Choice {
      label: "Give the speech, so that the whole roof hears.",
      outcome: """
        It's even better aloud. Two roofs away, someone turns the music down to listen. <other>
        wraps the hand in <other.his> own sleeve, and doesn't lift <other.his> eyes.
        """,
      memory: "told <other> what you thought about <matter>, in front of everybody",
      changes: [:ends(:lead, :resents), :gains_for(:other, :shamed, :lead)],
    },
  ],
}

const the_plate = Scene {
  title: "Say Something Sweet",
  roles: [[], [:has_for(:resents, :lead)]],
  passage: """
    A plate of sesame laddus is going round, the kind with a coin hidden in one. It has reached you,
    and the next person along is <other>, who is studying the horizon so as not to see you.

    It's about <matter>. You have always felt that there were two sides to that. The plate is
    getting heavy, and people have begun to notice.
    """,
  choices: [
    Choice {
      label: "Hold out the plate, and say that you're sorry.",
      outcome: """
        It comes out smaller than you meant, but it comes out. <other> takes a laddu, to gain time,
        and bites on the coin. It's very hard to be stern while taking a rupee out of your mouth.
        """,
      memory: "offered <other> a laddu and an apology for <matter>",
      changes: [:ends(:other, :resents), :gains_for(:other, :disarmed, :lead)],
    },
    Choice {
      label: "Do your impression of <other.him> sulking.",
      outcome: """
        You have the chin exactly. The roof howls. <other> smiles too, a small, careful smile, like
        someone writing down a number plate.
        """,
      memory: "made the whole roof laugh at <other>'s grudge",
      changes: [:ends(:other, :resents), :gains_for(:other, :shamed, :lead)],
    },
  ],
}

const the_other_half = Scene {
  title: "The Other Half",
  roles: [[:has_for(:disarmed, :other)], []],
  passage: """
    You need somebody to hold your reel, and <other> has picked it up without being asked.
    <other.He> is good at it, too, letting out string just before you want it.

    There's a part of the story of <matter> that you leave out when you tell it. It's the part where
    you might have behaved better. It would be easy to say now, with both of you facing the sky.
    """,
  choices: [
    Choice {
      label: "Tell the part that you leave out.",
      outcome: """
        The reel stops turning. "I know," says <other>. "I leave out a part as well." And <other.he>
        tells you, and it's so much like yours that you both have to sit down on the tiles.
        """,
      memory: "told <other> your own share of the blame for <matter>",
      changes: [:ends(:lead, :disarmed), :gains_for(:lead, :reconciled, :other)],
    },
    Choice {
      label: "Remark on the wind. Peace is enough.",
      outcome: """
        "Better than last year's," you say. <other> gives this some thought, and agrees. It isn't
        friendship, but you could live next to it.
        """,
      memory: "talked to <other> about the wind, and let the rest lie",
      changes: [:ends(:lead, :disarmed), :gains_for(:lead, :civil, :other)],
    },
  ],
}

const crossed_strings = Scene {
  title: "Crossed Strings",
  roles: [[:has_for(:shamed, :other)], []],
  passage: """
    Your ears are still hot. And there at the parapet, with <other.his> back to you, is <other>,
    flying the best kite that <other.he> owns and telling everyone how it's done.

    <other.His> string runs over the edge of the water tank, a foot from your hand. You wouldn't
    even need skill. You have a thumbnail.
    """,
  choices: [
    Choice {
      label: "Snap it.",
      outcome: """
        Tick. <other> goes on explaining for several seconds, to a slack string. Then <other.he>
        turns round. "Kaipo chhe," you say quietly, and mothers begin calling their children in.
        """,
      memory: "snapped <other>'s string with your thumbnail",
      changes: [:ends(:lead, :shamed), :gains_for(:other, :feuding, :lead)],
    },
    Choice {
      label: "Lift it clear of the tank, where it's fraying.",
      outcome: """
        <other> feels the touch on the line, and spins round, ready for murder. It takes <other.him>
        a moment to understand what you're doing. Then it's <other.his> turn to have hot ears.
        """,
      memory: "saved <other>'s string when you could have had revenge",
      changes: [:ends(:lead, :shamed), :gains_for(:other, :disarmed, :lead)],
    },
  ],
}

const the_messenger = Scene {
  title: "The Messenger",
  roles: [[:aged(young)], [:has_for(:feuding, :third)], []],
  passage: """
    <other> and <third> are standing eight feet apart and aren't speaking, so they are doing it
    through you. You have been across the roof five times.

    "Kindly inform that person," says <other>, "that I have met better manners in a street cow, and
    that this all goes back to <matter>." You set off again. Eight feet is a long way, and a message
    could change a good deal on the journey.
    """,
  choices: [
    Choice {
      label: "Improve the message.",
      outcome: """
        "<other.He> says that <other.he> misses you," you report. <third> turns a strange color, and
        sends back an insult, which you deliver as an offer of tea. Both now think that they've won.
        """,
      memory: "forged a peace between <other> and <third>, one message at a time",
      changes: [:ends(:other, :feuding), :gains_for(:other, :civil, :third)],
    },
    Choice {
      label: "Deliver it word for word, with the voice.",
      outcome: """
        You do the cow as well. There's a terrible silence. Then <third> makes a noise like a
        pressure cooker, and <other> catches it, and they laugh until they have to hold each other
        up.
        """,
      memory: "let <other> and <third> hear exactly how they sounded",
      changes: [:ends(:other, :feuding), :gains_for(:other, :reconciled, :third)],
    },
  ],
}

const the_convert = Scene {
  title: "The Convert",
  roles: [[:has(:resents), :at_peace_with(:other)], [:has(:reconciled)]],
  passage: """
    <other> made up a quarrel earlier today, and has been unbearable ever since. <other.He> has you
    cornered by the stairs, and is shining at you.

    "It's like putting down two bags of shopping," <other.he> says. "Now, you and <matter>. What is
    it costing you? What do you get for it?" The annoying thing is that you've begun to do the sum.
    """,
  choices: [
    Choice {
      label: "Put it down.",
      outcome: """
        You tell nobody, least of all the person concerned. You just stop. Your shoulders come down
        about an inch, and you notice that you're hungry.
        """,
      memory: "took <other>'s advice, and let go of <matter>",
      changes: [:ends(:lead, :resents), :gains(:lead, :unburdened)],
    },
    Choice {
      label: "Keep it. It's yours.",
      outcome: """
        "Some people have a garden," you say. <other> opens <other.his> mouth, and you put a piece
        of sugarcane in it.
        """,
      memory: "told <other> that you would be keeping your grudge, thank you",
      changes: [:turns(:lead, :resents, :unrepentant)],
    },
  ],
}
