// The day has one scene for each hour.

pub table Hour | clock: Str {
  nine         | "nine o'clock"
  ten          | "ten o'clock"
  eleven       | "eleven o'clock"
  noon         | "noon"
  one          | "one o'clock"
  two          | "two o'clock"
  three        | "three o'clock"
  four         | "four o'clock"
  five         | "five o'clock"
}

pub table sky(hour: Hour) -> Str {
  :nine   => "Shawls are still on, and every parapet has a row of tea glasses."
  :ten    => "The sky is filling like a fish tank. Three loudspeakers play three different songs."
  :eleven => "The roofs smell of warm tar and sesame brittle."
  :noon   => "The shawls are off. Everyone squints, and everyone's fingers are taped."
  :one    => "Lunch comes up the stairs in relays: undhiyu, puris, jalebis leaking through newspaper."
  :two    => "The old people have dragged their cots into the shade, and are supervising from there."
  :three  => "The neem tree in the square is wearing forty kites. Someone has found a drum."
  :four   => "The serious fliers have brought out the string that they were saving."
  :five   => "The light has gone the color of jaggery, and the swifts are out among the kites."
}

// How the hour's lead comes by the kite.
pub table catching(hour: Hour) -> Str {
  :nine   => "Its string trails across your shoulder, and your hand closes on it by itself."
  :ten    => "It snags on the television aerial, and you coax it down with a broom."
  :eleven => "Four hands go up for it. Yours comes down with it."
  :noon   => "It lands at your feet as if it had an appointment."
  :one    => "You catch it one-handed, a puri in the other."
  :two    => "It slides down the water tank and taps you on the head."
  :three  => "Boys with thorn branches are running below, but you put your foot on the string."
  :four   => "It dives into the washing, and you find it behind a bedsheet."
  :five   => "It comes in low and tired, and you take it out of the air with both hands."
}

// How the hour's lead loses it again.
pub table cutting(hour: Hour) -> Str {
  :nine   => "A red kite drops on it like a hawk. \"Kaipo chhe!\" someone howls: it's cut!"
  :ten    => "It dodges two fights, gets ideas, and loses the third. \"Kaipo chhe!\""
  :eleven => "You never see who does it. The string just goes light in your hand."
  :noon   => "A black kite comes out of the sun, and a far roof bangs its steel plates for joy."
  :one    => "You look down for one bite of jalebi. One bite is all it takes."
  :two    => "A very small girl, five lanes away, cuts it without putting down her guava."
  :three  => "Three strings tangle, and yours parts first. Both the others claim the victory."
  :four   => "It fights for a quarter of an hour, and strangers applaud when it's cut."
  :five   => "One last string crosses yours, almost gently, and it's free."
}
