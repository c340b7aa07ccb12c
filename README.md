# Who Painted the Cake

A small terminal mystery. The sleeper was due a dream about exams, and got a carousel, a brass band
and a cake. Read the old scenery, the new scenery and the painters' habits, scrape a few flats, and
name the order in which the crew came through. Right or wrong, you're told the dream it makes.

    stet build -o tmp/cake
    tmp/cake       # the first night, with four painters
    tmp/cake 12    # the last of twelve, with six

| Type | To |
|-|-|
| `scrape 4`, `scrape exam paper` or `scrape cake` | see what's just beneath a flat's top coat |
| `Odile Bram Ines Pim` or `obip` | name an order, first to last, as often as you like |
| `look` | see the habits and the scenery again |
| `hint` | hear which flat to scrape or, once only one order fits, who came next |
| `help`, `quit` | read the rules, or leave |

You can't scrape yourself into a corner. If a scrape could leave you too few to finish, the stage
manager stops you, and you keep it. Nothing is saved. The answers are in src/nights.stet.

## What's proved
The case:
- A flat shows just what the habits make of it, for any order, true or not. What's beneath is what
  the last painter to repaint it found there.
- The crew is just the painters of the true order, once each. The new scenery and every scrape
  agree with that order.
- The game counts a case as settled just when no other order of that crew fits the scenery and
  your scrapes. An order that you've named, and been told is wrong, still counts as fitting.
- Whichever flats you scrape, the scrapes left are enough. While several orders fit, there's a
  scrape that you're allowed, and once the scrapes are spent, no order but the true one fits.
- A scrape uncovers just the flat that you named, and costs one. A refused scrape changes nothing,
  and the reason that's picked for it is true. No other command costs a scrape.
- The painters that you name are taken as an answer just when they're the whole crew, once each.
  The true order ends the game, and no other does. The reason that's picked for a wrong one is true.
- If there's exactly one cake, its painter is found. Nobody else is picked for the toast.

What you're told, before it's padded into columns or wrapped:
- A painter's row of habits has all of theirs, and no others.
- The scenery table has each picture under its own flat. Beneath shows what a scrape found, and
  `?` for a flat that you haven't scraped.
- A replay has a row for each turn, with just the coats that the painter added. The dream has a
  scene for each flat, which names what the order left there.
- While several orders fit, a hint names a flat that you may scrape, and that rules one of them out.
  After that, hints give the true order's first turns, one more each time.
- The flats listed against a wrong order are just those that it gets wrong, with their real
  pictures. If only a scrape rules it out, you're told what's really beneath that flat.

The proofs take the tables of pictures and habits and the list of nights as given. They're about
calls that return, so they don't rule out a panic.

## What's only checked or tested
- That a night starts with enough scrapes is checked whenever it's opened, and that it has exactly
  one cake is checked at the toast. Tests open all twelve, and check that each has a carousel, a
  band and one cake that several could have painted.
- Putting a screen together is only tested: which tables and sentences go on it, the columns, the
  wrapping and the rest of the wording, such as a scrape's report and the toast. A model player
  (src/reader.tests) reads the habits and the scenery off the printed opening, and shares no code
  with the game. On every night, after every series of scrapes, src/screen.tests tries `look`, the
  hints, each scrape and every order, and compares the replies with what that player works out. It
  doesn't judge the jokes.
- That a refusal gives nothing away is tested there too, since the model player predicts each one
  from what it has seen.
- Which command, flat or painter your words name is only tested, and so is printing the replies.
