#!/bin/sh
# Plays the built program, $PROGRAM, in an empty folder.
set -eu

scenes() { grep -c '^--- .*: ' "$1"; }
credits() { sed -n '/^--- Dusk/,$p' "$1" | grep -c '^  \* At ' || true; }

# Whole days, including those with the most extreme seeds.
for seed in 14 0 -9223372036854775808 9223372036854775807; do
  printf '1\n2\n1\n2\n1\n2\n1\n2\n1\n' | "$PROGRAM" --seed "$seed" > day
  [ "$(sed -n 3p day)" = "(To come back to this day, run with --seed $seed.)" ]
  [ "$(scenes day)" = 9 ]
  [ "$(credits day)" = 9 ]
  [ -z "$(awk 'length > 78 || /[<>]/' day)" ]
done

# With no input, the first scene is shown and nothing is credited.
"$PROGRAM" < /dev/null > day
[ "$(scenes day)" = 1 ]
[ "$(credits day)" = 0 ]

# A line of 50 MB, bytes that aren't text and 100,000 wrong answers decide nothing. A choice counts
# whether it ends with CR LF or with the end of the input.
{
  head -c 50000000 /dev/zero | tr '\0' '1'
  printf '\n\377\376\n'
  yes 3 | head -n 100000
  printf '2\r\n1'
} | "$PROGRAM" --seed 1 > day
[ "$(scenes day)" = 3 ]
[ "$(credits day)" = 2 ]

# If reading fails, there's no epilogue, but the seed that was shown brings the same day back.
status=0
"$PROGRAM" < . > broken 2> error || status=$?
[ "$status" = 1 ]
[ "$(grep -c '^--- Dusk' broken)" = 0 ]
seed=$(sed -n '3s/^(To come back to this day, run with --seed \(.*\)\.)$/\1/p' broken)
[ -n "$seed" ]
"$PROGRAM" --seed "$seed" < /dev/null > day
head -n "$(wc -l < broken)" day | cmp - broken

# An endless pipe of answers still ends at dusk, and the place printed there leads to the same dusk.
yes 1 | "$PROGRAM" --seed -9223372036854775808 > day
place=$(sed -n 's/^run with \(--seed .* --answers .*\)\.$/\1/p' day)
"$PROGRAM" $place < /dev/null > resumed
[ "$(scenes resumed)" = 0 ]
[ "$(sed -n '/^--- Dusk/,$p' resumed)" = "$(sed -n '/^--- Dusk/,$p' day)" ]

# Going back 5,000 times, and a `back` with 50 MB of words, leave the day of the standing answers.
{
  yes '1
2
back four' | head -n 15000
  printf 'back '
  yes to | head -c 50000000 | tr '\n' ' '
  printf '\n1\n1\n'
} | "$PROGRAM" --seed -9223372036854775808 --answers 1111111 > wandering
[ "$(grep -c '^You wind in the string' wandering)" = 5000 ]
[ "$(grep -c '^You can go back to' wandering)" = 1 ]
[ "$(tail -n 30 wandering)" = "$(tail -n 30 day)" ]

# Taking back the whole day and going forward 1,000 times, and a `forward` with 50 MB of words,
# leave the same day.
{
  yes 'back nine
forward' | head -n 2000
  printf 'back\nforward '
  yes to | head -c 50000000 | tr '\n' ' '
  printf '\nf\n'
} | "$PROGRAM" --seed -9223372036854775808 --answers 111111111 > returning
[ "$(grep -c "^You let out the string, and it's dusk" returning)" = 1001 ]
[ "$(tail -n 30 returning)" = "$(tail -n 30 day)" ]

# At dusk, 100,000 slips, bytes that aren't text and 50 MB of digits with a letter only ask again.
# Then 50 MB of digits finish.
{
  yes bakc | head -n 100000
  printf '\377\376\n'
  head -c 50000000 /dev/zero | tr '\0' '1'
  printf 'x\n'
  head -c 50000000 /dev/zero | tr '\0' '1'
  printf '\nstory\n'
} | "$PROGRAM" --seed -9223372036854775808 --answers 111111111 > slipping
[ "$(grep -c '^Type story or back' slipping)" = 100003 ]
uniq slipping | cmp - resumed
