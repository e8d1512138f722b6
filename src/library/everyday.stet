// Small things that can happen to almost anyone, and the favors and slights that they leave behind.
import /src/scenes { Choice, Scene, older }

pub const all: List<Scene> = [
  a_moment_alone,
  the_last_jalebi,
  the_bet,
  a_good_turn,
  the_pigeon,
  the_shoebox,
]

// Anyone can play this alone, so there's always a scene for the kite to land in.
const a_moment_alone = Scene {
  title: "A Tear in the Paper",
  roles: [[]],
  is_last_resort: true,
  passage: """
    The kite has a tear beside its spine, as long as your finger. Nobody is looking your way, and
    for the first time today nobody wants anything from you. There's tape in your pocket, which
    would take a moment. There's also a spoonful of cooked rice on a plate, which is how you were
    taught, and which would mean sitting quite still while it dries.
    """,
  choices: [
    Choice {
      label: "Mend it with rice, and sit a while.",
      outcome: """
        You crush four grains under your thumb and smooth the paper down. Then you sit against the
        warm wall and listen to six million people enjoying themselves.
        """,
      memory: "mended the kite with cooked rice, and sat still while it dried",
      changes: [],
    },
    Choice {
      label: "Tape it, and don't waste the wind.",
      outcome: "It's an ugly repair, and it buzzes like a hornet. You find that you like the noise.",
      memory: "slapped tape on the kite so as not to waste the wind",
      changes: [],
    },
  ],
}

const the_last_jalebi = Scene {
  title: "The Last Jalebi",
  roles: [[:at_home, :aged(older)], [:visiting, :at_peace_with(:lead)]],
  passage: """
    You queued for those jalebis at six this morning, and you have handed round every one but the
    last. That one you hid under a steel bowl, for when you finally sat down.

    You have finally sat down. And here is <other>, a guest on your roof, looking at the empty box
    and saying bravely that <other.he> wasn't really hungry.
    """,
  choices: [
    Choice {
      label: "Lift the bowl.",
      outcome: """
        "I kept one for you," you say, and by the time that <other> has licked <other.his> fingers
        it feels almost true.
        """,
      memory: "gave <other> the last jalebi, which you had hidden for yourself",
      changes: [:gains_about(:other, :grateful, :lead, "the last jalebi")],
    },
    Choice {
      label: "Wait until <other.he> looks away.",
      outcome: """
        It's the best thing that you have eaten all year. When you open your eyes, <other> is
        looking at the syrup on your chin.
        """,
      memory: "ate the last jalebi behind <other>'s back",
      changes: [:gains_about(:other, :resents, :lead, "the last jalebi")],
    },
  ],
}

const the_bet = Scene {
  title: "The Bet",
  roles: [[:has_for(:friends, :other), :at_peace_with(:other)], []],
  passage: """
    "If you catch that one," <other> said, when the yellow kite was still a dot, "I'll dance the
    garba on top of the water tank. Alone. With the claps."

    You have caught it. <other> is your friend, and dances like a folding chair, and has gone quite
    pale. Word has already reached the next roof, where they're turning their seats around.
    """,
  choices: [
    Choice {
      label: "A bet is a bet.",
      outcome: """
        It lasts three minutes, and is filmed from four angles. You laugh until you can't see. When
        you can see again, <other> has climbed down the far side of the tank.
        """,
      memory: "made <other> dance on the water tank",
      changes: [:gains_about(:other, :resents, :lead, "the dance")],
    },
    Choice {
      label: "Climb up there too, and dance worse.",
      outcome: """
        It takes some doing, but you manage it. Nobody so much as looks at <other>. You'll be
        hearing about this at weddings for the rest of your life.
        """,
      memory: "danced so badly on the water tank that nobody noticed <other>",
      changes: [:gains_about(:other, :grateful, :lead, "the dance")],
    },
  ],
}

const a_good_turn = Scene {
  title: "A Good Turn",
  roles: [[:has_for(:grateful, :other), :at_peace_with(:other), :neighbor_of(:other)], []],
  passage: """
    Somebody's cousins have come in from the new side of the river, with a cooler and a drone, and
    they have asked you to sit with them. They're very funny. Just now they're being funny about
    <other>: the clothes, the voice, the way that <other.he> holds a string.

    <other> is near enough to hear, and is pretending not to be. One of the cousins nudges you. "You
    live here. Is <other.he> always like that?"
    """,
  choices: [
    Choice {
      label: "\"Always. It's why we're so fond of <other.him>.\" Get up and move.",
      outcome: """
        You take your plate across the whole width of the roof, and sit down by <other>. Neither of
        you refers to it. A little later, somebody's string brings down the drone.
        """,
      memory: "stood up for <other>, and paid back a good turn",
      changes: [:ends(:lead, :grateful), :gains_for(:lead, :friends, :other)],
    },
    Choice {
      label: "Laugh. It's only a joke, and they have cold drinks.",
      outcome: """
        It's a very small laugh. But <other> knows your voice, and you see it arrive. The drink is
        extremely cold.
        """,
      memory: "laughed along at <other>, who had been good to you",
      changes: [:ends(:lead, :grateful), :gains_about(:other, :resents, :lead, "that laugh")],
    },
  ],
}

const the_pigeon = Scene {
  title: "The Pigeon",
  roles: [[:at_peace_with(:other)], [:neighbor_of(:lead), :aged([:young_adult, :parent])]],
  passage: """
    Something is thrashing under the eaves. It's a pigeon, hung by one wing in a loop of glass
    string, and each flap draws the loop tighter.

    The string is <other>'s. At the other end of it is a kite that has won eight fights, and is in
    the middle of its ninth, and <other> hasn't seen the bird. Nine would be the best day of
    <other.his> life. There are scissors by your foot.
    """,
  choices: [
    Choice {
      label: "Cut the string now, and explain afterward.",
      outcome: """
        The pigeon drops into your hands, all heartbeat. <other> watches the ninth fight float off
        over the roofs. "You could have said," <other.he> tells you. "You could have just said."
        """,
      memory: "cut <other>'s winning string to save a pigeon",
      changes: [:gains(:lead, :nursing), :gains_about(:other, :resents, :lead, "the ninth fight")],
    },
    Choice {
      label: "Shout to <other>, and leave it to <other.him>.",
      outcome: """
        <other> looks at the kite, and at the bird, and at the kite. It's two long seconds. Then
        <other.he> snaps the string <other.him>self, and goes to find a shoebox.
        """,
      memory: "trusted <other> to choose between a victory and a pigeon",
      changes: [:gains(:other, :nursing)],
    },
  ],
}

const the_shoebox = Scene {
  title: "The Shoebox",
  roles: [[:at_peace_with(:other)], [:has(:nursing)]],
  passage: """
    <other> wants a second opinion, and lifts the lid of the shoebox an inch. The pigeon has had
    water from a bottle cap and turmeric on its wing, and it's now standing up, looking like a
    landlord.

    It wants to go. It may have eggs somewhere. But there are ten thousand strings in that sky until
    dark, and tomorrow they'll all be up again.
    """,
  choices: [
    Choice {
      label: "Take it down to the square, and let it go from there.",
      outcome: """
        It walks a few steps, to show that it's in no hurry, and then claps off low along the lane,
        under all the strings, as if it had understood. <other> waves until you both feel silly.
        """,
      memory: "helped <other> to set the pigeon free",
      changes: [:ends(:other, :nursing), :gains(:other, :bird_watching)],
    },
    Choice {
      label: "Put the lid back on. Better furious than dead.",
      outcome: """
        The box says something unrepeatable. <other> pokes two more holes in it, and then a third,
        lower down, for the view.
        """,
      memory: "told <other> to keep the pigeon in until the festival was over",
      changes: [:ends(:other, :nursing), :gains(:other, :bird_keeping)],
    },
  ],
}
