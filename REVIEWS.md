# Reviews

## 2027-01-06, at c914625
No bug found.

What I tried, on the built game:
- A separate solver read all 365 openings. Each night has a carousel, a band, one cake whose painter
  differs among the fitting orders, and just one spare scrape. No two are alike, none is in
  alphabetical order, and no single scrape settles one after the twelfth. The slowest opened in 23 ms.
- 2,190 random sittings (174,760 lines), with each count and with none, mixed scrapes, repeats,
  hints, wrong and right orders, lines after the toast, `next` and `night`. The counts, finds,
  refusals, verdicts and toasts all matched that solver. slow/every_order.py passes too.
- About 50 command lines: `--scrapes` at and past its limits, empty, huge, twice, with no number,
  and before or after the night. Each bad one was refused with code 2 and nothing on standard output.
- Odd lines (signs, points, arrows, CRLF, a BOM, sentences), lines of up to 21 MB, random bytes, the
  game piped into itself, closed input, full output, and Ctrl-D and Ctrl-C at a terminal.
- The composer still prints the committed nights 13 to 40, 101 to 104, 251 and 252.

For the owner to decide (both are deliberate, and in NOTES.md):
1. A chosen count is raised without a word. `cake 341 --scrapes 2` opens with "You have 3 scrapes
   left.", though the ticket gives each night two. `--scrapes 2` is raised on 25 nights, and
   `--scrapes 1` on 358 of the 365. That keeps SPEC.md's rule that the scrapes are always enough,
   and `--help` and README.md say so, but on screen it looks as if the option was ignored.
2. A stray sign or point doesn't stop a scrape. `scrape -1` and `scrape .1` spend one on flat 1,
   though `night -3` and `night .3` are refused. With a space, `night - 3` does open night 3, and
   drops tonight's scrapes and hints. Neither can make a night unwinnable.

## 2027-01-06, second review, at 1841b24
One small bug, in `--help`. None found in play.

1. `--help` is too wide.
   - Input: `cake --help`, to a pipe or to a terminal of 60, 80 or 120 columns.
   - Right: no line over 78 columns. NOTES.md says "No line is wider than 78 columns", as the ticket
     "A year of nights" did, and neither makes an exception.
   - Seen: the line "Who Painted the Cake: work out the order…" has 88 columns, too many for an
     80-column terminal, and the line for `--scrapes N` has 79.

What I tried, on the built game, where the first review didn't:
- On all 365 nights: all 120 ways to scrape the five flats with `--scrapes 5`; a scrape by each
  picture's name, shared and absent ones included; and following the hints to the toast with
  `--scrapes 1`. All agreed with a separate solver, and no hinted scrape was refused.
- "Without the option, every reply is as before": 300 mixed lines on each night print the same as the
  build at 84af9d5. Nights 1 to 12 have the cases that they had at f31643e. All 16 given cases match.
- Seven minutes of silence in mid-night, a reader that stalls as long, a last line with no newline,
  and a sitting that opens 50,000 nights (2.6 s, under 14 MB).
- About 45 more spellings of options and lines, such as `--scrapes=2`, `--`, `+2`, `next night`,
  semicolons, and arrows and spaces that aren't ASCII. Each did as it says, or was refused.
- The composer prints all 353 committed nights, byte for byte.

For the owner to decide (the first review's two still stand):
1. Nothing tells the player that a painter adds just one coat to a flat. The rules on screen say that
   each "repainted every flat that they have a habit for. A flat can be painted over many times."
   No regular has a habit for a picture that they paint, but on 216 nights a guest does. On night 16,
   Vesper has `clock > brass band` and `brass band > boat`, and leaves the clock a brass band. If a
   player has such a guest carry on painting, no order fits the scenery there, or on 90 other nights.
   On night 209 just one order then fits all five scrapes, `zvwrpi`, and it's wrong. The game keeps to
   one coat throughout, and a replay shows it, so I don't count this as a bug. But the opening,
   `help`, README.md and NOTES.md all leave it unsaid.
