# Notes

## Open questions about the spec
None.

## Rules that must always hold
1. Painters never break a habit. Each repaints everything they have a habit for, and nothing else.
   A painter gives a flat one coat at most, in the true order and in any other, but later painters
   may paint over it. The eight regulars' habits never change, and a guest's two or three hold all
   night.
2. Nothing I'm shown is a lie. The crew, the new scenery, every scrape, every hint and the reason
   that an order is wrong all come from the one true order.
3. I never have to guess. Whichever flats I scrape, the scrapes I have left are enough to leave
   exactly one order that fits.
4. A wrong answer plays out by the same rules as the right one, and only the right one wins.
5. Every night has a carousel, a brass band and one cake that several painters could have made, and
   the toast goes to the one who did.
6. No single scrape settles any night after the twelfth.
7. With the same `--scrapes`, or none, a night plays just the same however I reach it. Nothing
   carries over from another, or from an earlier try.
8. `--scrapes` changes no night's crew, habits, scenery or true order.
9. The count of scrapes that I'm shown is the count that I have.
10. An opening says that my count was raised exactly when it was, with the true numbers.
11. A line that's refused costs me nothing.

## Other rules
- The evidence is the habits, the scenery and the scrapes. A wrong order is free, and isn't evidence.
- A scrape that could leave too few to finish is refused, and costs nothing.
- Nights 13 to 100 have five painters, 101 to 250 have six, and 251 to 365 have seven. Each has at
  least two regulars and a guest, and at least four orders fit its scenery.
- A perfect player might need two scrapes on nights 13 to 340, and three from night 341.
- A number always gives the same night, and opens it within a second. No two nights have both the
  same habits and the same new scenery, even under other names.
- Every painter has a quirk, and an initial that nobody else on the crew has. Every order can be
  typed by names or by initials. Anyone who can be toasted has a reply of their own.
- Every picture that can be painted on a flat has its own joke.
- No line that the game prints is wider than 78 columns, even in `--help` or a complaint about the
  command line, which is wrapped. One that repeats more than 40 columns of what I typed isn't
  wrapped, and may be wider.
- The true order wins even before the scrapes have proved it, and the ending says that it was early.
- A wrong order is told why: which flats differ, which scrape rules it out, or that it fits so far.
- Without `--scrapes`, each night allows one scrape more than a perfect player might need.
- `--scrapes` takes one whole number from 1 to 5, before or after the night. Anything else ends the
  game with code 2 before it starts. Every night of the sitting starts with that many scrapes, or
  with what a perfect player might need if that's more. `help` doesn't mention the option.
- A raised count is explained each time that the night opens, in a paragraph straight after the
  count: "You asked for 2, but this night may need 3." No other reply says so.
- Scraping a flat again repeats what was found, and costs nothing.
- The crew is always listed alphabetically, which is never the answer.
- `night 40` opens that night afresh at any time, even if it's tonight, and `next` opens the
  following one. `night` with anything but one number from 1 to 365 is refused, and so is `next`
  on night 365.
- After a toast, only `next`, `night` and `quit` work, and `quit` says just "Good night." Any other
  line that would have got a reply gets the toast's last line again.
- The game ends with code 0 at night 365's toast, on `quit` or when the input ends. Leaving a night
  or the game doesn't give the answer away.
- A line is read as an order if it starts with `order` or a painter's name, or if all of its words
  are names or the initials of tonight's crew. So "hi" is Hattie and Ines on night 2, and no order
  on night 1. The full name of anyone who's off shift, even a guest, gets "had the night off".
- The words "and", "flat", "the" and "then" are skipped, and `,` `.` `>` and `-` count as spaces. So
  a line with nothing else in it gets no reply.
- A number with `-` or `.` directly before it is neither a night nor a flat. So `night -3` gets
  "Which night?", and `scrape .1` gets "Scrape which flat?" until the toast, even if that flat is
  scraped or I have no scrapes left. `scrape - 1`, `scrape 1.` and `scrape -cake` are all scrapes.
