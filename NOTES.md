# Notes

## Open questions about the spec
- "The scrapes allowed must always be enough" could mean enough for a perfect player, or enough
  whatever the player does. We take the stronger reading: a scrape that could leave too few to
  finish is refused, and costs nothing.
- "Exactly one order must fit the evidence" is taken to count the scrapes as evidence. Before them,
  several orders fit, since "several could have done it".

## Rules that must always hold
1. Painters never break a habit. Each repaints everything they have a habit for, and nothing else.
2. Nothing I'm shown is a lie. The crew, the new scenery, every scrape, every hint and the reason
   that an order is wrong all come from the one true order.
3. I never have to guess. Whichever flats I scrape, the scrapes I have left are enough to leave
   exactly one order that fits.
4. A wrong answer plays out by the same rules as the right one, and only the right one wins.
5. Every night has a carousel, a brass band and one cake that several painters could have made, and
   the toast goes to the one who did.

## Other rules
- The true order wins even before the scrapes have proved it, and the ending says that it was early.
- A wrong order is told why: which flats differ, which scrape rules it out, or that it fits so far.
- Each night allows one scrape more than a perfect player might need.
- Scraping a flat again repeats what was found, and costs nothing.
- The crew is always listed alphabetically, which is never the answer.
- The game ends with code 0 at the toast, on `quit` or when the input ends. Only the toast and the
  hints give the answer away.
