# Notes

## Open questions about the spec
None.

## Rules that must always hold
1. Painters never break a habit. Each repaints everything they have a habit for, and nothing else.
   A painter gives a flat one coat at most, in the true order and in any other, but later painters
   may paint over it. The eight regulars' habits never change, and a guest's two or three hold all
   night.
2. Nothing I'm shown is a lie. The crew, the new scenery, every scrape, every hint and the reason
   that an order is wrong all come from the one true order.
3. I never have to guess. Whichever flats I scrape, the scrapes I have left are enough to leave
   exactly one order that fits the habits, the scenery and what I've scraped.
4. A wrong answer plays out by the same rules as the right one, and only the right one wins.
5. Every night has a carousel, a brass band and one cake that several painters could have made, and
   the toast goes to the one who did.
6. No single scrape settles any night after the twelfth.
7. A night's number alone decides its crew, habits, scenery and true order. With the same
   `--scrapes`, or none, it plays just the same however I reach it. Nothing carries over from
   another night, or from an earlier try.
8. The count of scrapes that I'm shown is the count that I have. Exactly when a night starts with
   more than I asked for, its opening says so straight after the count, with the true numbers:
   "You asked for 2, but this night may need 3." No other reply says so.
9. Only uncovering a flat costs a scrape. A wrong order, a refused line and scraping a flat again,
   which repeats what was found, all cost me nothing.

## Other rules
The nights:
- Nights 13 to 100 have five painters, 101 to 250 have six, and 251 to 365 have seven. Each has at
  least two regulars and a guest, and at least four orders fit its scenery. A perfect player might
  need two scrapes on nights 13 to 340, and three from night 341.
- No two nights have both the same habits and the same new scenery, even under other names.
- A night opens within a second.
- The crew is listed alphabetically, which is never the answer. Every painter has a quirk, and an
  initial that nobody else on the crew has. Anyone who can be toasted has a reply of their own.
- Every picture that can be painted on a flat has its own joke.

Answers and endings:
- A wrong order is told why: which flats differ, which scrape rules it out, or that it fits so far.
- The true order wins even before the scrapes have proved it, and the ending says that it was early.
- After a toast, only `next`, `night` and `quit` work, and `quit` says just "Good night." A `night`
  that names no night still gets "Which night?". Any other line that would have got a reply, even
  `scrape -1`, gets the toast's last line again.
- The game ends with code 0 at night 365's toast, on `quit` or when the input ends. Leaving a night
  or the game doesn't give the answer away.

Reading a line:
- The words "and", "flat", "the" and "then" are skipped, and `,` `.` `>` and `-` count as spaces. So
  a line with nothing else in it gets no reply.
- A number with `-` or `.` directly before it is neither a night nor a flat. So `night -3` gets
  "Which night?", and `scrape .1` gets "Scrape which flat?", even if that flat is scraped or I have
  no scrapes left. `scrape - 1`, `scrape 1.` and `scrape -cake` are all scrapes.
- `night` takes one number from 1 to 365, which may be tonight's. Anything else is refused, and so
  is `next` on night 365.
- A line is read as an order if it starts with `order` or a painter's name, or if all of its words
  are names or the initials of tonight's crew. So "hi" is Hattie and Ines on night 2, and no order
  on night 1. The full name of anyone who's off shift, even a guest, gets "had the night off".

The command line and the screen:
- `--scrapes` with anything but one whole number from 1 to 5 ends the game with code 2 before it
  starts. `help` doesn't mention the option.
- No line that the game prints is wider than 78 columns, even in `--help` or a complaint about the
  command line, which is wrapped. But a complaint that repeats more than 40 columns of what I typed,
  counting any quotes around it, isn't wrapped, and may be wider. The 78 columns don't bind the
  composer's `--help`.
