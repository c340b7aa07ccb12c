# Who Painted the Cake

A small terminal mystery. The sleeper was due a dream about exams, and got a carousel, a brass band
and a cake. Read the old scenery, the new scenery and the painters' habits, scrape a few flats, and
name the order in which the crew came through. Right or wrong, you're told the dream it makes.

    stet build -o tmp/cake
    tmp/cake       # the first night, with four painters
    tmp/cake 12    # the last of twelve, with six

| Type | To |
|-|-|
| `scrape 4`, `scrape exam paper` or `scrape cake` | see what's just beneath a flat's top coat |
| `Odile Bram Ines Pim` or `obip` | name an order, first to last, as often as you like |
| `look` | see the habits and the scenery again |
| `hint` | hear which flat to scrape or, once only one order fits, who came next |
| `help`, `quit` | read the rules, or leave |

You can't scrape yourself into a corner. If a scrape could leave you too few to finish, the stage
manager stops you, and you keep it. Nothing is saved. The answers are in src/nights.stet.

## What's proved
- A flat shows just what the habits make of it, for any order, true or not. What's beneath is what
  the last painter to repaint it found there.
- The new scenery and every scrape agree with the true order.
- Whichever flats you scrape, the scrapes left are enough. While several orders fit, there's a
  scrape that you're allowed, and once the scrapes are spent, no order but the true one fits.
- A refused scrape changes nothing.
- An order is judged right if it's the true one, and never otherwise.

## What's only checked or tested
- That a night starts with enough scrapes is checked whenever it's opened. Tests open all twelve,
  and try every series of scrapes against a plain model.
- Tests check that each night has a carousel, a band and one cake that several could have painted,
  and that the toast goes to the right painter.
- Reading what you type, and all the tables and prose, are only tested. The tests play every order
  of every night.
