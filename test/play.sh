#!/bin/sh
# Plays the built program, for what the simulated tests can't show.
set -e

# The opening arrives before any input does, and so does each reply before the next line.
mkfifo typed shown
"$PROGRAM" <typed >shown &
exec 3>typed 4<shown
wait_for() {
  while read -r line <&4; do
    case "$line" in *"$1"*) return 0 ;; esac
  done
  echo "the game never printed: $1" >&2
  return 1
}
wait_for "hint, help, quit"
echo "scrape cake" >&3
wait_for "find a moon"
echo "Ines Pim Bram Odile" >&3
wait_for "To Bram, who painted the cake!"
echo "next" >&3
wait_for "Night 2 of 365"
echo "quit" >&3
wait_for "Good night."
wait $!

# A night can still be won after a huge line, and bytes that aren't text.
{
  head -c 5000000 /dev/zero | tr '\0' p
  printf '\n\377\376\033[2J\n'
  echo pthiwc
} | "$PROGRAM" 12 >out
grep -q "Pim only came through once" out
grep -q "That isn't a command" out
grep -q "To Wendell, who painted the cake!" out

# The largest crew opens within a second, and a huge number isn't a night.
{
  printf 'night '
  head -c 5000000 /dev/zero | tr '\0' 9
  printf '\nnext\n'
} >huge
timeout 1 "$PROGRAM" 365 </dev/null >out
"$PROGRAM" 365 <huge >out
grep -q "Which night?" out
grep -q "This is the last night." out

# The most scrapes mean the deepest search, and the largest crew is still quick.
printf 'hint\nscrape %s\n' 1 2 3 4 5 | timeout 1 "$PROGRAM" 365 --scrapes 5 >out
grep -q "You have 0 scrapes left." out

# Input that can't be read is reported, and isn't taken for the end of the game.
status=0
"$PROGRAM" <. >out 2>errors || status=$?
test "$status" = 1
grep -q "^cake: " errors
