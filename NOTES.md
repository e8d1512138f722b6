# Notes

## Rules that must always hold
1. Nobody plays two roles in a scene, and everyone in it is on that roof and fits their role.
2. The kite only travels downwind, and it starts from the roof where I last had it.
3. Whoever catches the kite is who I play, for one decision, and the choice that I type is the one
   that happens.
4. If a scene that hasn't played today can pick up something that I set in motion, on any roof
   downwind, then such a scene plays.
5. The epilogue and `story` mention each standing decision once, and no other.
6. The epilogue visits every household that I met, and no other.
7. Dusk tells a new shared feeling under each person's house, unless that person already held it.
8. The story never gets stuck before dusk.
9. A seed and its answers keep giving the same flights, scenes, casts and decisions, from one
   version to the next, since readers write them down. So the seed that's shown replays that day,
   and the place that's printed brings me to that point.
10. However I reached a point, by going back or forward or by `--answers`, the winds, scenes, casts,
    `who`, `map` and epilogue from there are those of typing only the standing answers into a fresh
    run of that seed.
11. `forward` never changes a decision that stands. Straight after a `back`, it puts back every
    decision that was taken.
12. At dusk, only an empty line, `quit`, `q`, a line of only the digits 0 to 9, or the end of the
    input finishes, with status 0 and nothing more printed. Any other line but `story` or `back`,
    even `help` or `forward`, loses nothing and prints only the question again.

## Other rules that a reader would notice

### The day
- At the edge of the neighborhood the wind turns, and I'm told so before the string is cut.
- People move between roofs every hour, mostly to the roofs downwind, and most of all those whom a
  decision has touched. Whoever is flying the kite stays put, and no roof is ever left empty.
- When no earlier choice can be continued, a scene about the troubles of someone already met comes
  first. Among equals, the kite goes to someone who hasn't had it, and then chance decides.
- A scene is repeated only if nothing else can be cast, so a second grudge can go unanswered.
- A scene that follows from a decision recalls it, in parentheses.
- Casting checks only a role's conditions. Prose that clashes with the day gets reworded, apart from
  the known limit in README.md.
- I have met everyone with a role in a scene that was shown, and so their household, even if they
  were visiting another roof or I didn't answer.

### Feelings
- A new grudge ends a friendship or a truce between the same two people, and the reverse. Making
  up or making friends also ends guilt between them, but a mere truce doesn't.
- A new grudge doesn't end the first thaw of an old quarrel, so The Other Half can still play, and
  settles both quarrels.
- A second grudge or favor of the same kind, toward the same person, takes the place of the first.
- Two people aren't cast as at peace while either has a grudge against the other, including one that
  I chose to keep.
- Seven feelings are shared: friends, feuding, civil, reconciled, courting, patient and partners.
  The other person gets a sentence of their own, unless they hold that same feeling toward the
  holder. `who` lists it under them, with its kind, wherever the holder is and however old it is.
  Dusk tells it only if a decision brought it about and the holder lives in another house.
- Each person's or house's sentences come oldest first, whichever side they tell.

### Dusk
- The epilogue takes the households in the order that I met them, and tells each decision under the
  house of whoever made it. A house with no new feeling is given one that it has held since dawn.
- The closing lines show the seed again, and then my place if any decision stands.
- Only a whole day's dusk asks a question, and a day that goes on again gets a new dusk. A day that
  breaks off, by Ctrl-C or a failed read, has no epilogue, and prints no place.

### Commands
- `story` lists the standing decisions, oldest first, with dusk's bullets and words. If none stands,
  it says only "You haven't decided anything yet."
- `back` says which hour it is again, and shows that scene from its heading, with no prologue or
  flight. There's no limit on how often.
- With words that aren't an hour, such as "back 2" or "back ten o'clock", or an hour with no
  standing decision, `back` changes nothing. It lists the hours that have one, or if none does, it
  replies as `story` would.
- `forward` puts a decision back only into the scene that it was made in: the same people in the
  same roles, with the same words for the passage and for that choice. The roof, the wind and what
  the scene recalls may differ. It never tries an older decision, even one that would fit.
- `forward` gives no reason for stopping, and keeps the decisions that it didn't reach for a later
  `forward`. Those that it puts back count like any others. With more words after it, it isn't a
  command.
- `forward` says which hour it has come to, or that it's dusk, and lists what it put back as `story`
  would, with no outcomes or flights. Then it shows the waiting scene or dusk. If it puts none back,
  it says "There's nothing to go forward to."
- The mark "(tried)" wraps with its choice's label.
- The seed is shown under the title even if I gave it. With `--answers`, the list of decisions
  follows in place of the prologue and the outcomes, and then the waiting scene or dusk.
- If `--answers` is refused, nothing of the story is printed, the error names `--answers`, and the
  status is 2. If the seed itself isn't a number, the error names `--seed`.
