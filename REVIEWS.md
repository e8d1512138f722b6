# Reviews

## 2027-01-09, a second look, of 799c1c7

One more small bug, in the prose, and it's rare. No code has changed since the review below, so its
bug and its gaps still stand. I looked where it didn't: at rare days, at how a scene reads after the
earlier ones, and at the rules for choosing a scene that aren't proved.

### Bug: I "have nothing against" someone whom I haven't forgiven
- **Input.** `--seed 3027 --answers 112122`, and then `who`.
- **Right answer.** Common Knowledge shouldn't deny a grudge that my own decision caused. NOTES.md
  says "Prose that clashes with the day gets reworded".
- **What it did.** It credits me with "At one o'clock, as Jigar, you laughed along at Stellaben, who
  had been good to you." At three it tells me, as Stellaben, "You have nothing against Jigar." At that
  same question, `who` says "Stellaben has not forgiven Jigar over that laugh."
- **How often.** On about 1 day in 23,000.

### Wording that I didn't count as bugs, for the owner to decide
1. **The Steel Cupboard speaks of a living mother as if she were dead.** With `--seed 5470 --answers
   11`, I'm Dineshbhai, and read "Your mother used to say…" and "She also never once refused." His
   mother Jashiben is on that roof. He or Mukeshbhai, whose mother is Hansaben, gets this on 1 day
   in 86.
2. **Someone "can still hear the roof laughing", though I was told of no laughter.** With `--seed 6`,
   type `2` and `quit`. In Ground Glass the neighbors only listen to the speech, but dusk says this
   of Bhavnaben.

### What I tried
- Every one of the 512 days of 7,000 seeds, walked with `back`, with `who` at each hour. That's 3.6
  million days, with no panic.
- On 4,000 of those seeds, no day repeated a scene. I listed who plays each role, and which scenes
  follow each other with the same two people, and read the passages against the commoner of those.
  On the other 3,000, I looked for scenes that play across a grudge between their two main people.
- 45,000 hours in a scratch test, ranking every casting downwind by NOTES.md's order: a choice
  continued, someone already met, someone who hasn't had the kite, and a repeat last. None outranked
  the scene that played. Of the people away from home, 92% were downwind, so "mostly" holds.
- 200 new days started at once. Their seeds all differed, and each replayed its opening. Seeds that
  differ only in sign or in a high bit gave different days.
- Input a byte at a time, non-blocking input and output, other locales, a byte order mark, Gujarati
  digits, and a terminal that hangs up. A run of 100,000 mixed moves stayed under 25 MB.

## 2027-01-09, of 4090bb7

One small bug, in the prose. I found none in casting, the wind, the epilogue, `back`, `forward` or
`--answers`.

### Bug: a widow's reel has been in her lap all day, though I've just seen her dance or fly
- **Input.** `--seed 491 --answers 22`. Also `--seed 1584 --answers 221`.
- **Right answer.** His Reel shouldn't deny what she did earlier that day. NOTES.md says "Prose that
  clashes with the day gets reworded", and the owner has had a like clash in this scene mended.
- **What it did.** With seed 491, it credits me with "At nine o'clock, as Stellaben, you danced so
  badly on the water tank…". At eleven it tells me, as Stellaben again, "This morning you carried it
  upstairs without thinking, and it has been in your lap ever since". With seed 1584, Hansaben is at
  the parapet at eleven, "flying the best kite that she owns", and gets the same sentence at noon.
- **How often.** On 1 day in 27, His Reel comes after she has danced in The Bet, or flown her own
  kite in Crossed Strings or Ground Glass.

### Known gaps, for the owner to decide
1. **`back ten`, a new answer and `forward` seldom "keeps the rest"** (open question 1 in NOTES.md).
   Over 5,000 whole days, it put back all seven later decisions on 6%, just one on 58%, and none on
   22%. With `--seed 14 --answers 111111111`, typing `back ten`, `2` and `f` gets only as far as
   noon. The reader isn't told why it stopped, or that the rest are kept. Stopping seems right, since
   the later scenes differ, but the ticket promises more than a reader usually gets.
2. **Trying another path can leave `forward` unable to restore the first** (open question 2). With
   `--seed 1 --answers 111111111`, type `back nine`, `2`, `1`, `back nine`, `1` and `f`. Ten o'clock's
   first scene is waiting, but the reply is "There's nothing to go forward to." That follows the
   ticket. The first day can still be had from the place that dusk printed.
3. **At dusk, `help`, `forward` or a mistyped `back` ends the program.** The place has been printed,
   but the "(tried)" marks and the decisions that were taken back are lost. The tickets ask for this.
4. **Ctrl-C or a failed read prints no place.** The seed is on the screen, but the answers have to be
   remembered, unless the reader had typed `story`.

### What I tried
- 60,000 days with random answers and `who` at every hour, checked from the printed text alone: each
  flight against its wind, each cast against its roof, dusk's credits and houses, and the line width.
  I also listed the feelings that dusk tells together, of one person or one pair, to look for clashes.
- 2,000 sessions of 50 mixed answers, `back`, `forward`, `who`, `map` and `story`, some from
  `--answers`. Each scene, mark, list and dusk matched a separate model, built on fresh runs.
- All 39 scenes, reading each choice's label, outcome, memory and changes together. I didn't count as
  a bug that a child who has cut a string with scissors or a thumbnail has still "cut none"
  (`--seed 2012 --answers 122`), since that wasn't a fight.
- About 35 odd command lines, odd bytes in an answer, a closed input, a full output, and the program
  piped into itself. On a terminal: Ctrl-D, an arrow key, a resize, and stopping and continuing.
- The owner's cases, which all match, apart from the old `help` that turns.jsonl replaces.
