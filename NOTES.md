# Notes

## Rules that must always hold
1. Nobody plays two roles in a scene, and everyone in it is on that roof and fits their role.
2. The kite only travels downwind, and it starts from the roof where I last had it.
3. Whoever catches the kite is who I play, for one decision, and the choice that I type is the one
   that happens.
4. If the story can pick up something that I set in motion, it does.
5. The epilogue and `story` mention each standing decision once, and none that I didn't make, or
   took back and haven't put back.
6. The epilogue visits every household that I met, and no other.
7. The story never gets stuck before dusk.
8. A seed and a list of answers give the same flights, scenes, casts and decisions as before.
9. Dusk tells a new shared feeling under each person's house, unless that person already held it.
10. The seed shown at the start replays that day.
11. However I reached a point, by going back or forward or by `--answers`, the winds, scenes, casts,
    `who`, `map` and epilogue from there are those of typing only the standing answers into a fresh
    run of that seed.
12. Running with the place that's printed brings me to that same point.
13. Straight after a `back` that took decisions back, `forward` puts every one of them back.
14. `forward` never changes a decision that stands.
15. At dusk, only an empty line, `quit`, `q`, digits or the end of the input finishes. A slip there
    loses nothing.

## Other rules that a reader would notice
- "Downwind" is up to 45 degrees to either side of the wind. At the edge of the neighborhood the
  wind turns, and the reader is told so before the string is cut. The kite never leaves before dusk.
- Earlier choices are favored completely: if a scene that hasn't played today can continue one, on
  any roof downwind, then such a scene plays. No scene plays twice to continue one, so a second
  grudge can go unanswered.
- The reader has met the household of everyone with a role in a scene that was shown, even if they
  were visiting another roof.
- Casting checks only a role's conditions. Prose that clashes with the day gets reworded.
- When no earlier choice can be continued, a scene about the troubles of someone already met comes
  first. Among equals, the kite goes to someone who hasn't had it, and then chance decides.
- A scene is only repeated in a day if nothing else can be cast.
- People move between roofs every hour, mostly to the roofs downwind, and most of all those whom a
  decision has touched. Whoever is flying the kite stays put, and no roof is ever left empty.
- The wind turns by at most a quarter turn in an hour.
- A scene that follows from a decision recalls it, in parentheses.
- A new grudge ends a friendship or a truce between the same two people, and the reverse. Making
  up or making friends also ends guilt between them, but a mere truce doesn't.
- A new grudge doesn't end the first thaw of an old quarrel, so The Other Half can still play, and
  settles both quarrels.
- A second grudge or favor of the same kind, toward the same person, takes the place of the first.
- Two people aren't cast as at peace while either has a grudge against the other, including one that
  I chose to keep.
- The epilogue tells each decision under the household of the person who made it, with households in
  the order that they were met. It adds the feelings that the day has left in each one, or if there
  are no new ones, one that someone there has held since dawn. A feeling that has ended isn't
  mentioned.
- Seven feelings are shared: friends, feuding, civil, reconciled, courting, patient and partners.
  The other person gets a sentence of their own, unless they hold that same feeling toward the
  holder. `who` lists it under them, with its kind, wherever the holder is and however old it is. At
  dusk it's news of their house if a decision brought it about and the holder lives in another.
- Each person's or house's sentences come oldest first, whichever side they tell.
- The seed is shown right under the title, before the first question waits, even if the reader gave
  it. The closing lines show it again, followed by the reader's place if any decision stands. A day
  that breaks off, by Ctrl-C or a failed read, has no epilogue, and prints no place.
- A scene that was shown but not answered counts as met, and credits nothing.
- In a scene, a line that isn't a choice or a command decides nothing, and the question is asked
  again. Commands ignore case and extra spaces, and can be shortened to their first letter.
- A decision that's taken back was never made, and the scenes after it were never shown, so their
  people are strangers again. The other decisions "stand".
- `story` lists the standing decisions, oldest first, with dusk's bullets and words, and then the
  reader's place. If none stands, it says only "You haven't decided anything yet."
- Going back says which hour it is again, and shows that scene from its heading, with no prologue
  or flight. There's no limit on how often.
- `back` takes an hour in one word, with or without "to". Any other words, such as "back 2", "back
  to" or "back ten o'clock", or an hour with no standing decision, change nothing. The reply lists
  the hours that have one, or is "You haven't decided anything yet."
- `forward`, or `f`, puts back the waiting hour's decision and then each later hour's, using the one
  that was taken back last at that hour in this run. They stand again, count as tried, and can be
  taken back again, and their people have been met. With more words after it, it isn't a command.
- A decision is put back only into the scene that it was made in: the same people in the same roles,
  with the same words for the passage and for that choice. The roof, the wind and what the scene
  recalls may differ. `forward` stops at the first scene that differs, or hour that has nothing
  taken back, and gives no reason. Those that it didn't reach are kept for a later `forward`.
- `forward` tries only the decision that was taken back last at each hour, even if an older one was
  made in the scene that's waiting.
- Going forward says which hour it has come to, or that it's dusk, and lists what it put back, oldest
  first, with dusk's bullets and words, and no outcomes or flights. Then it shows the waiting scene
  from its heading, or dusk with its question. If it puts none back, it changes nothing, and says
  "There's nothing to go forward to." `help` lists it, but the questions don't.
- A choice is marked "(tried)" if it was picked there in this run, after exactly the same earlier
  answers. The mark wraps with the label, and going back never clears it.
- After nine decisions, dusk asks for `story` or `back`, and a day that goes on again gets a new
  dusk. A day cut short by `quit` or the end of the input asks nothing.
- Ignoring case and extra spaces, an empty line, `quit`, `q`, a line of only the digits 0 to 9,
  however many, or the end of the input finishes at dusk, with status 0 and nothing more printed.
  Any other line but `story` or `back`, even `help`, `who`, `map`, `forward`, "-1" or "1 2", changes
  nothing and prints only the question again.
- `--answers` prints the title, the seed's line and the list of decisions, with no prologue or
  outcomes, and then the waiting scene or dusk. Its decisions count as tried, and can be taken back.
- `--answers` needs `--seed`, and one to nine digits, each the number of a choice. Otherwise nothing
  of the story is printed, the error names `--answers`, and the status is 2. If the seed itself
  isn't a number, the error names `--seed`.
