# Who Painted the Cake

A small terminal mystery. The sleeper was due a dream about exams, and got a carousel, a brass band
and a cake. Read the old scenery, the new scenery and the painters' habits, scrape a few flats, and
name the order in which the crew came through. Right or wrong, you're told the dream it makes.

    stet build -o tmp/cake
    tmp/cake                # the first night, with four painters
    tmp/cake 365            # the last of the year, with seven
    tmp/cake --scrapes 5    # enough scrapes to look beneath every flat

| Type | To |
|-|-|
| `scrape 4`, `scrape exam paper` or `scrape cake` | see what's just beneath a flat's top coat |
| `Odile Bram Ines Pim` or `obip` | name an order, first to last, as often as you like |
| `look` | see the habits and the scenery again |
| `hint` | hear which flat to scrape or, once only one order fits, who came next |
| `next`, `night 40` | open the following night, or any night, afresh |
| `help`, `quit` | read the rules, or leave |

A painter gives a flat one coat at most, but later painters may paint over it. So someone with
`clock > brass band` and `brass band > boat` leaves the clock a brass band.

You can't scrape yourself into a corner. If a scrape could leave you too few to finish, the stage
manager stops you, and you keep it. From night 13, guests join the eight regulars, and one scrape
is never enough. A guest's habits may differ from night to night, so read them afresh. After a
toast you can play on, until night 365's. Nothing is saved.

A night usually gives you one scrape to spare. `--scrapes`, before or after the night, gives every
night of the sitting a count of your own, from 1 to 5. You still never have to guess: a night that
needs more than you asked for starts with the fewest that are enough, and its opening says so.
With `--scrapes 1`, you play the whole year without the spare.

The answers are in src/nights.stet and src/nights.txt. The second has a line for each night from the
13th, and was printed by the program in src/compose, which takes several minutes:

    stet build src/compose/main.stet -o tmp/compose
    tmp/compose 13 365

## What's proved
The case:
- A flat shows just what the habits make of it, for any order, true or not. What's beneath is what
  the last painter to repaint it found there.
- A painter gives a flat one coat at most, in the true order and in any other.
- Everyone has two or three habits, and the eight regulars have the same ones on every night.
- The crew is just the painters of the true order, once each. The new scenery and every scrape
  agree with that order.
- An order *fits* if it would leave the new scenery and all that your scrapes found, even if you've
  been told that it's wrong. The game counts a night as *settled* exactly when only one order fits.
- You never have to guess. That a night starts with enough scrapes is checked each time it opens,
  and it's proved that they stay enough, whichever flats you scrape. While several orders fit,
  there's a scrape that you're allowed, and once the scrapes are spent, only the true order fits.
- A scrape uncovers just the flat that you named, and costs one. No other command costs a scrape.
  A scrape is only refused for a true reason, and then nothing changes.
- A line that's refused changes nothing, so it costs you nothing.
- Names count as an answer if they're the whole crew, once each, and not otherwise. The true order
  wins the night. Any other is turned down for a true reason, and changes nothing.
- If there's exactly one cake, its painter is found. Nobody else is picked for the toast.

Choosing a count:
- `--scrapes` changes none of the rules above, and no night's crew, habits, scenery or true order.
- Without it, a night starts with its usual count. With it, a night starts with your count, but
  never with fewer than its usual count minus one.
- The scrapes that you have left are those that the night started with, less those that you've made.
- If a night starts with another count than you chose, its opening gives both numbers straight after
  the count. Otherwise nothing comes between the count and the instructions.

Playing on:
- `night` and `next` leave the game just as if you'd started it on that night with the same choice
  of scrapes, whatever came before, and the reply is just that night's opening. On night 365, `next`
  changes nothing.
- Once you've won a night, nothing changes until you open a night or quit. Only `quit`, or winning
  night 365, ends the game before the input does.

What you're told. These parts of a reply are proved, but putting them on the screen is only tested:
- The page of habits and scenery, and each scrape's report, end with the scrapes that you have left.
- A painter's row of habits has all of theirs, and no others.
- The scenery table has each picture under its own flat. Beneath shows what a scrape found, and
  `?` for a flat that you haven't scraped.
- A replay has a row for each turn, with just the coats that the painter added. The dream has a
  scene for each flat, which names what the order left there. Whatever is painted has a joke.
- While several orders fit, a hint names a flat that you may scrape, and that rules one of them out.
  After that, hints give the true order's first turns, one more each time.
- The flats listed against a wrong order are just those that it gets wrong, with their real
  pictures. If only a scrape rules it out, you're told what's really beneath that flat.

The proofs take the tables of pictures and habits and the list of nights as given. They don't rule
out a crash.

## What's only checked or tested
- Whenever a night opens, the game checks that it has enough scrapes and, after the twelfth, that no
  single scrape settles it. At the toast, it checks that there's exactly one cake. A failed check
  would end the game.
- Tests open all 365 nights, with each count of scrapes and without one, so none of those checks can
  fail in play. They also check that each has a carousel, a band, one cake that several could have
  painted and one scrape to spare in its usual count, that no two look alike, and that the later
  ones have the crews, scrapes and fitting orders that NOTES.md gives. Nothing about the composer is
  proved, and the game doesn't rely on it.
- That your count is only raised if it's too few, and only to the fewest that are enough, is tested
  for every night and count. So are the count that the opening shows, and that no other reply says
  that it was raised.
- Putting a screen together is only tested: that a command gets the right tables and sentences, the
  columns, the wrapping and the rest of the wording, such as the sentence on what a scrape found,
  and the toast. A model player (src/reader.tests) reads the habits and the scenery off the printed
  opening, and shares no code with the game. On every night, with every count, and after every
  series of scrapes, src/screen.tests tries `look`, the hints, each scrape and every order that fits
  the scenery, and compares the replies with what that player works out. On the first twelve, with
  their usual counts, it tries all the other orders too. It doesn't judge the jokes. Every opening
  and `help` has to give the rules that the model player goes by, word for word.
- That a refused scrape gives nothing away is tested in the same way, since the model player
  predicts each refusal from what it has seen.
- slow/every_order.py types all 700,512 orders of the year into the built game, by names and by
  initials. It checks their scenery, that only one wins each night, the width of every line, and
  that each night opens within a second. The gate doesn't run it, so run it if the nights change.
- Which command, night, flat or painter your words name is only tested, including that `-1` and `.1`
  name no night or flat. So are reading the command line, the width of `--help` and of complaints,
  reading your lines and printing the replies.
