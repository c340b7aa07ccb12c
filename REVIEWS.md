# Reviews

## 2027-01-06, at c914625
No bug found.

What I tried, on the built game:
- A separate solver read all 365 openings. Each night has a carousel, a band, one cake whose painter
  differs among the fitting orders, and just one spare scrape. No two are alike, none is in
  alphabetical order, and no single scrape settles one after the twelfth. The slowest opened in 23 ms.
- 2,190 random sittings (174,760 lines), with each count and with none, mixed scrapes, repeats,
  hints, wrong and right orders, lines after the toast, `next` and `night`. The counts, finds,
  refusals, verdicts and toasts all matched that solver. slow/every_order.py passes too.
- About 50 command lines: `--scrapes` at and past its limits, empty, huge, twice, with no number,
  and before or after the night. Each bad one was refused with code 2 and nothing on standard output.
- Odd lines (signs, points, arrows, CRLF, a BOM, sentences), lines of up to 21 MB, random bytes, the
  game piped into itself, closed input, full output, and Ctrl-D and Ctrl-C at a terminal.
- The composer still prints the committed nights 13 to 40, 101 to 104, 251 and 252.

For the owner to decide (both are deliberate, and in NOTES.md):
1. A chosen count is raised without a word. `cake 341 --scrapes 2` opens with "You have 3 scrapes
   left.", though the ticket gives each night two. `--scrapes 2` is raised on 25 nights, and
   `--scrapes 1` on 358 of the 365. That keeps SPEC.md's rule that the scrapes are always enough,
   and `--help` and README.md say so, but on screen it looks as if the option was ignored.
2. A stray sign or point doesn't stop a scrape. `scrape -1` and `scrape .1` spend one on flat 1,
   though `night -3` and `night .3` are refused. With a space, `night - 3` does open night 3, and
   drops tonight's scrapes and hints. Neither can make a night unwinnable.
