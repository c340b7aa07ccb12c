# Notes

## Open questions about the spec
- "The scrapes allowed must always be enough" could mean enough for a perfect player, or enough
  whatever the player does. We take the stronger reading: a scrape that could leave too few to
  finish is refused, and costs nothing.
- "Exactly one order must fit the evidence" is taken to count the scrapes as evidence. Before them,
  several orders fit, since "several could have done it".
- Should being told that an order is wrong count as evidence? Today it doesn't. On night 1 only two
  orders fit, so after `ibpo` you know the answer, yet a hint says that several still fit, and the
  stage manager may still speak of "more than one order still in the running". Guesses are also
  free, and only two to five orders fit a night's scenery, so every night can be won with no scrape.
  The alternatives are to strike out each wrong guess, or to limit the guesses.

## Rules that must always hold
1. Painters never break a habit. Each repaints everything they have a habit for, and nothing else.
2. Nothing I'm shown is a lie. The crew, the new scenery, every scrape, every hint and the reason
   that an order is wrong all come from the one true order.
3. I never have to guess. Whichever flats I scrape, the scrapes I have left are enough to leave
   exactly one order that fits.
4. A wrong answer plays out by the same rules as the right one, and only the right one wins.
5. Every night has a carousel, a brass band and one cake that several painters could have made, and
   the toast goes to the one who did.

## Other rules
- The true order wins even before the scrapes have proved it, and the ending says that it was early.
- A wrong order is told why: which flats differ, which scrape rules it out, or that it fits so far.
- Each night allows one scrape more than a perfect player might need.
- Scraping a flat again repeats what was found, and costs nothing.
- The crew is always listed alphabetically, which is never the answer.
- The game ends with code 0 at the toast, on `quit` or when the input ends. Leaving doesn't give
  the answer away.
- A line is read as an order if it starts with `order` or a painter's name, or if all of its words
  are names or initials. So "hi" is Hattie and Ines, but "how do I play" is no order.
- The words "and", "flat", "the" and "then" are skipped, and `,` `.` `>` and `-` count as spaces. So
  `scrape -1` scrapes flat 1, and a line with nothing else in it gets no reply.
