// Those who have only just come to the lane, and those who are missed there. In the scenes about
// mourning, the matter is the name of a dead husband.
import /src/scenes { Choice, Scene, older, young }

pub const all: List<Scene> = [
  the_wrong_word,
  the_red_book,
  a_different_river,
  his_reel,
  the_end_of_the_string,
]

const the_wrong_word = Scene {
  title: "The Wrong Word",
  roles: [[:has(:newcomer)], [:aged(older), :neighbor_of(:lead), :at_peace_with(:lead)]],
  passage: """
    A kite is cut right overhead, and before you can think, you have yelled what you'd yell at home
    in Bengal: "Bhokatta!"

    It falls into the one silent second of the day. Here they say "Kaipo chhe." You knew that. Six
    months of being careful, and now every head has turned, and <other>, whose family has been in
    this lane for two hundred years, says, "Bho what?"
    """,
  choices: [
    Choice {
      label: "Say it again, properly, from the stomach.",
      outcome: """
        Pigeons go up from three roofs. <other> tries it, and gets it wrong, and you, who have been
        corrected every day since July, have the deep pleasure of saying, "Nearly."
        """,
      memory: "taught <other> how they cheer in Bengal",
      changes: [:gains_for(:other, :charmed, :lead)],
    },
    Choice {
      label: "\"Nothing. Sorry. Kaipo chhe.\"",
      outcome: """
        "That's it," says <other> kindly, and the heads turn away. You said it perfectly. You put
        the other word back where you keep it.
        """,
      memory: "apologized to <other> for cheering in your own language",
      changes: [:gains(:lead, :homesick)],
    },
  ],
}

const the_red_book = Scene {
  title: "The Red Book",
  roles: [[:has_for(:charmed, :other)], [:has(:newcomer)]],
  passage: """
    It's your year to keep the lane's red book, which lists who is fed at weddings and who is sent
    for at deaths. You have it here to collect for the lanterns. <other>'s house is still down as
    "Trivedi," and the Trivedis went to New Jersey in 2009.

    A change needs a vote of the committee, which last agreed on something during the earthquake.
    <other> is reading the page upside down.
    """,
  choices: [
    Choice {
      label: "Cross it out, and hand <other.him> the pen.",
      outcome: """
        <other> writes the name in Bengali, hanging from its line like washing, and then again in
        careful Gujarati. There will be a row about this. It's in ink.
        """,
      memory: "let <other> write a new name in the lane's red book",
      changes: [:ends(:lead, :charmed), :ends(:other, :newcomer), :gains(:other, :belonging)],
    },
    Choice {
      label: "Do it by the rules: shout for a vote, here and now.",
      outcome: """
        The committee is on five different roofs, and has its hands full. "Yes, yes, anything!" it
        shouts. It's unanimous. <other> has never been elected before, and bows in all directions.
        """,
      memory: "had <other>'s family voted into the lane, across five roofs",
      changes: [
        :ends(:lead, :charmed),
        :ends(:other, :newcomer),
        :gains(:other, :belonging),
        :gains_about(:other, :grateful, :lead, "the vote"),
      ],
    },
  ],
}

const a_different_river = Scene {
  title: "A Different River",
  roles: [[:neighbor_of(:other), :at_peace_with(:other)], [:has(:homesick), :has(:newcomer)]],
  passage: """
    Everyone on the roof is looking up, except <other>, who is looking east, where there's nothing
    to see but water tanks for a thousand miles.

    "We fly them in September," <other.he> says, not exactly to you. "It's wrong, having cold
    hands." You realize that in six months you have never asked what <other.he> left behind.
    """,
  choices: [
    Choice {
      label: "Ask what <other.he> could see from the old roof.",
      outcome: """
        A pond, a jackfruit tree, a ferry. An aunt. <other> lays it all out for you over the water
        tanks, pointing, until you catch yourself leaning to see round the tree.
        """,
      memory: "asked <other> about home, and listened",
      changes: [
        :ends(:other, :homesick),
        :ends(:other, :newcomer),
        :gains(:other, :two_homes),
        :gains_about(:other, :grateful, :lead, "asking about home"),
      ],
    },
    Choice {
      label: "Push a string into those cold hands. \"Quick, they're attacking us!\"",
      outcome: """
        "Who is?" "The next lane!" In five minutes <other> is hoarse, bleeding slightly, and of the
        opinion that the next lane has always been a nest of thieves.
        """,
      memory: "enlisted <other> in the war against the next lane",
      changes: [:ends(:other, :homesick), :ends(:other, :newcomer), :gains(:other, :belonging)],
    },
  ],
}

const his_reel = Scene {
  title: "His Reel",
  roles: [[:has(:mourning)], [:aged(young), :at_peace_with(:lead)]],
  passage: """
    For forty-four years your husband flew and you held the reel. This morning you carried it
    upstairs without thinking, and you keep finding it in your lap, still full of the string that
    <matter> ordered for a festival he didn't see.

    <other> has run out, and is going round the roof begging. <other.He> gets as far as you, sees
    what you're holding, and stops.
    """,
  choices: [
    Choice {
      label: "Give <other.him> the reel.",
      outcome: """
        "It pulls to the left," you say. "So did he." <other> takes it in both hands. Your lap feels
        very light, and you don't know yet whether you like it.
        """,
      memory: "gave <matter>'s reel to <other>",
      changes: [:gains_for(:other, :entrusted, :lead)],
    },
    Choice {
      label: "Tell <other.him> to hold it. You are going to fly.",
      outcome: """
        You watched him for forty-four years, and it turns out that you know all his tricks. No
        other string has ever pulled like this one. It's like having your hand held.
        """,
      memory: "flew <matter>'s string yourself, while <other> held the reel",
      changes: [:ends(:lead, :mourning), :gains(:lead, :flying_again)],
    },
  ],
}

const the_end_of_the_string = Scene {
  title: "The End of the String",
  roles: [[:has_for(:entrusted, :other)], [:has(:mourning)]],
  passage: """
    You have a green kite up on <matter>'s string, and it's higher than any on the roof. Now the
    wood of the reel is showing through, and on the wood, in ballpoint, there's writing. It says,
    "If you can read this, you're showing off."

    You show <other>, who makes a sound that you haven't heard from <other.him> before. There are a
    few yards left. "You decide," <other.he> says. "I can't."
    """,
  choices: [
    Choice {
      label: "Let it all go, to the last inch.",
      outcome: """
        The end slips through your fingers, and then through <other>'s. Half a mile of bright pink
        string goes up into the sun. "Show-off," <other.he> says to it, tenderly.
        """,
      memory: "let the last of <matter>'s string go up into the sky",
      changes: [:ends(:lead, :entrusted), :ends(:other, :mourning), :gains(:other, :let_go)],
    },
    Choice {
      label: "Break off the last yard, for <other> to keep.",
      outcome: """
        You rub the glass off with your sleeve, and tie it round <other.his> wrist. "He never could
        tie a knot either," says <other>, and covers it with <other.his> hand.
        """,
      memory: "saved the last yard of <matter>'s string for <other>",
      changes: [:ends(:lead, :entrusted), :ends(:other, :mourning), :gains(:other, :keepsake)],
    },
  ],
}
