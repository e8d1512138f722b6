// First fights, old champions and broken things.
import /src/scenes { Choice, Scene, grown, older }

pub const all: List<Scene> = [
  the_old_champion,
  hands_behind_your_back,
  the_ledge,
  the_pickle_jar,
  hush_money,
]

const the_old_champion = Scene {
  title: "The Old Champion",
  roles: [[:has(:first_win), :at_peace_with(:other)], [:has(:old_hand)]],
  passage: """
    You have lost six kites today and cut none. In your whole life you have cut none. There are
    babies who have done better.

    "Your knot's wrong," says a voice. It's <other>, who you thought was asleep. People say that
    <other.he> was once famous for <matter>, but people say all kinds of things about the olden
    days, and <other.his> hands shake when <other.he> drinks tea.
    """,
  choices: [
    Choice {
      label: "Hold out the kite. \"Show me.\"",
      outcome: """
        The moment that they touch the string, the hands stop shaking. <other> ties the bridle
        without looking, undoes it, and makes you tie it eleven times.
        """,
      memory: "asked <other> to teach you to fly",
      changes: [:gains_for(:other, :teaching, :lead)],
    },
    Choice {
      label: "Say that it's meant to be like that. You just need better kites.",
      outcome: """
        "Ah," says <other>, and shuts <other.his> eyes again. You look around. There are plenty of
        better kites, stuck in places where nobody else has been brave enough to go.
        """,
      memory: "told <other> that you needed no lessons",
      changes: [:gains(:lead, :reckless)],
    },
  ],
}

const hands_behind_your_back = Scene {
  title: "Hands Behind Your Back",
  roles: [[:has_for(:teaching, :other)], [:has(:first_win)]],
  passage: """
    Your pupil is in a real fight. A big purple kite has come over from the next lane, and <other>
    has got underneath it, just as you said, with <other.his> tongue between <other.his> teeth.

    But <other.he> is going to pull too late. You can feel it in your own wrists. One finger on the
    string would do it, and in all this noise <other.he> might not even notice.
    """,
  choices: [
    Choice {
      label: "One finger.",
      outcome: """
        The purple kite nods, and sails away. "KAIPO CHHE!" screams <other>, and runs three times
        round the roof. You put the finger in your pocket. It's singing.
        """,
      memory: "lent one secret finger to <other>'s first victory",
      changes: [:ends(:other, :first_win), :gains(:other, :champion)],
    },
    Choice {
      label: "Hold your own hands behind your back.",
      outcome: """
        It's the hardest flying that you have ever done. <other> lasts four whole minutes, and
        loses. <other.He> watches the kite go. "I pulled too late," <other.he> says slowly, and you
        have never been so proud of a defeat.
        """,
      memory: "kept your hands off the string, and let <other> lose a fight of <other.his> own",
      changes: [:ends(:other, :first_win), :gains(:other, :learning)],
    },
  ],
}

const the_ledge = Scene {
  title: "The Ledge",
  roles: [[:aged(grown)], [:has(:reckless)]],
  passage: """
    You turn round with the kite in your hand, and your stomach drops. <other> is on the wrong side
    of the parapet, on a ledge as wide as a schoolbook, reaching for a silver kite that's caught on
    the drainpipe.

    It's three floors down. <other.He> hasn't noticed that yet. You are four steps away.
    """,
  choices: [
    Choice {
      label: "Grab <other.him> by the collar, and haul.",
      outcome: """
        <other> comes over the wall like a sack of onions, safe, and the silver kite rips in two.
        Then you find that you're shouting, in front of all <other.his> friends, and can't stop.
        """,
      memory: "hauled <other> off a ledge, and shouted until your knees gave way",
      changes: [:ends(:other, :reckless), :gains_about(:other, :resents, :lead, "the silver kite")],
    },
    Choice {
      label: "Stroll over, and ask for <other.his> hand as if it were nothing.",
      outcome: """
        "Hold this a second," you say, and <other> takes your wrist without thinking. Only when both
        feet are on the tiles does <other.he> look down. You get the silver kite with a broom, and
        neither of you tells anyone.
        """,
      memory: "talked <other> in from a ledge, in your most ordinary voice",
      changes: [
        :ends(:other, :reckless),
        :gains_about(:other, :grateful, :lead, "not telling about the ledge"),
      ],
    },
  ],
}

const the_pickle_jar = Scene {
  title: "The Pickle Jar",
  roles: [[:aged([:child])], [:aged([:child]), :at_peace_with(:lead)], [:aged(older), :at_home]],
  passage: """
    You step back to admire the kite, and something goes over behind your heel. It was a jar of
    mango pickle that had been ripening in the sun for months. It's now about six feet wide.

    By the time that <third> turns round, you have somehow moved, and the person standing nearest,
    with oil creeping round <other.his> sandals, is <other>. "Who," says <third>, "did that?"
    """,
  choices: [
    Choice {
      label: "\"Me.\"",
      outcome: """
        You are given a bucket, a rag and a history of the jar. Halfway through the scrubbing, a
        second rag appears beside yours, with <other> on the end of it.
        """,
      memory: "owned up to breaking <third>'s pickle jar",
      changes: [
        :gains(:lead, :in_disgrace),
        :gains_about(:other, :grateful, :lead, "owning up about the pickle"),
      ],
    },
    Choice {
      label: "Study the kite.",
      outcome: """
        You don't say anything untrue. You don't say anything. <other> is led to the bucket by one
        ear, looking back at you the whole way.
        """,
      memory: "let <other> take the blame for <third>'s pickle jar",
      changes: [
        :gains_for(:lead, :guilty, :other),
        :gains_about(:other, :resents, :lead, "the pickle jar"),
      ],
    },
  ],
}

const hush_money = Scene {
  title: "The Price of Pickle",
  roles: [[:has_for(:resents, :other)], [:has_for(:guilty, :lead)]],
  passage: """
    Your hands still smell of somebody else's crime. And here comes the criminal, sideways, holding
    something behind <other.his> back.

    It's <other.his> whole fortune: five kites, half a reel of pink string and a slab of peanut
    brittle with only one corner gone. <other> lays it all at your feet, and waits.
    """,
  choices: [
    Choice {
      label: "Take half, and call it even.",
      outcome: """
        The fifth kite is a difficulty, until you agree to own it jointly. By the time that the
        brittle is gone, you have a name for the firm.
        """,
      memory: "settled with <other> for two and a half kites",
      changes: [
        :ends(:lead, :resents),
        :ends(:other, :guilty),
        :gains_for(:lead, :reconciled, :other),
      ],
    },
    Choice {
      label: "You don't want kites. You want a confession.",
      outcome: """
        <other> climbs on a bucket, and announces it to the whole lane, in a voice like a squeezed
        balloon. The grown-ups laugh and laugh. You hadn't meant them to laugh.
        """,
      memory: "made <other> confess in public about the pickle",
      changes: [:ends(:lead, :resents), :ends(:other, :guilty), :gains_for(:other, :shamed, :lead)],
    },
  ],
}
