# Notes

## Open questions about the spec
None.

## Rules that must always hold
1. Nobody plays two roles in a scene, and everyone in it is on that roof and fits their role.
2. The kite only travels downwind, and it starts from the roof where I last had it.
3. Whoever catches the kite is who I play, for one decision, and the choice that I type is the one
   that happens.
4. If the story can pick up something that I set in motion, it does.
5. The epilogue mentions each of my decisions once, and none that I didn't make.
6. The epilogue visits every household that I met, and no other.
7. The story never gets stuck before dusk.
8. A seed and a list of answers give the same flights, scenes, casts and decisions as before.
9. Dusk tells a new shared feeling under each person's house, unless that person already held it.
10. The seed shown at the start replays that day.

## Other rules that a reader would notice
- "Downwind" is up to 45 degrees to either side of the wind. At the edge of the neighborhood the
  wind turns, and the reader is told so before the string is cut. The kite never leaves before dusk.
- Earlier choices are favored completely: if a scene that hasn't played today can continue one, on
  any roof downwind, then such a scene plays. No scene plays twice to continue one, so a second
  grudge can go unanswered.
- The reader has met the household of everyone with a role in a scene that was shown, even if they
  were visiting another roof.
- Casting checks only a role's conditions. Prose that clashes with the day gets reworded.
- When no earlier choice can be continued, a scene about the troubles of someone already met comes
  first. Among equals, the kite goes to someone who hasn't had it, and then chance decides.
- A scene is only repeated in a day if nothing else can be cast.
- People move between roofs every hour, mostly to the roofs downwind, and most of all those whom a
  decision has touched. Whoever is flying the kite stays put, and no roof is ever left empty.
- The wind turns by at most a quarter turn in an hour.
- A scene that follows from a decision recalls it, in parentheses.
- A new grudge ends a friendship or a truce between the same two people, and the reverse. Making
  up or making friends also ends guilt between them, but a mere truce doesn't.
- A new grudge doesn't end the first thaw of an old quarrel, so The Other Half can still play, and
  settles both quarrels.
- A second grudge or favor of the same kind, toward the same person, takes the place of the first.
- Two people aren't cast as at peace while either has a grudge against the other, including one that
  I chose to keep.
- The epilogue tells each decision under the household of the person who made it, with households in
  the order that they were met. It adds the feelings that the day has left in each one, or if there
  are no new ones, one that someone there has held since dawn. A feeling that has ended isn't
  mentioned.
- Seven feelings are shared: friends, feuding, civil, reconciled, courting, patient and partners.
  The other person gets a sentence of their own, unless they hold that same feeling toward the
  holder. `who` lists it under them, with its kind, wherever the holder is and however old it is. At
  dusk it's news of their house if a decision brought it about and the holder lives in another.
- Each person's or house's sentences come oldest first, whichever side they tell.
- The seed is shown right under the title, before the first question waits, even if the reader gave
  it. The closing lines show it again. A day that breaks off, by Ctrl-C or a failed read, has no
  epilogue.
- A scene that was shown but not answered counts as met, and credits nothing.
- A line that isn't a choice or a command decides nothing, and the question is asked again. Commands
  ignore case, and can be shortened to their first letter.
