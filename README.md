# Who Painted the Cake

This is a small deduction game for the terminal, with a case for each of 365 nights. The sleeper was
due a dream about exams, and got a carousel, a brass band and a cake. The crew who paint the dream's
scenery want to toast whoever made that cake, but they all worked half asleep. Your job is to work
out the order that they came in. Right or wrong, you're told the dream that your order makes.

The scenery is five *flats*, which are the painted panels that stand on a stage. Each painter walks
past them once and follows fixed *habits*, such as turning every desk into a boat. A painter gives a
flat one coat at most, but later painters may paint over it. So someone with `clock > brass band`
and `brass band > boat` leaves the clock a brass band. Several orders can make the same scenery, so
you get a few *scrapes*, each of which shows what's just beneath one flat's top coat.

## Build it and solve a night
With Stet installed, run these from the top of the project:

    stet build -o tmp/cake
    tmp/cake

The first night opens with the story and the rules, and then shows you this:

    Habits (who turns what into what)
      Bram   moon > cake         boat > drum
      Ines   blackboard > whale  exam paper > boat  examiner > brass band
      Odile  desk > boat         clock > moon
      Pim    desk > carousel     boat > moon        drum > cake

    Scenery
      Flat     1         2      3           4           5
      Old      desk      clock  blackboard  exam paper  examiner
      Beneath  ?         ?      ?           ?           ?
      New      carousel  moon   whale       cake        brass band

    You have 2 scrapes left.

The desk became a carousel and not a boat, so Pim came before Odile. Odile's moon on flat 2 never
became a cake, so Bram came before her too. On flat 4, Ines turned the exam paper into a boat. After
that, either Bram made it a drum and Pim a cake, or Pim made it a moon and Bram a cake. To find out
which, type `scrape 4`:

    You scrape a corner of the cake on flat 4, and find a moon.

      Flat     1         2      3           4           5
      Old      desk      clock  blackboard  exam paper  examiner
      Beneath  ?         ?      ?           moon        ?
      New      carousel  moon   whale       cake        brass band

    You have 1 scrape left.

So Pim came before Bram. Type `Ines Pim Bram Odile`. The game replays that order, tells its dream,
and ends the night like this:

    That's the dream, and that's the order!

    The stage manager climbs on a paint tin and raises a mug of cocoa.

    "To Bram, who painted the cake! We were asked for an exam, and we got it wrong
    in just the right order. May the sleeper never find out what was on the paper,
    and may we all do our best work with our eyes shut. Many happy returns!"

    Bram says it only looked like it needed icing, and asks if there's any left.

    Type next for night 2, or quit.

## Playing on
| Type | To |
|-|-|
| `scrape 4`, `scrape exam paper` or `scrape cake` | see what's just beneath a flat's top coat |
| `Odile Bram Ines Pim` or `obip` | name any order, first to last, as often as you like |
| `look` | see the habits and the scenery again |
| `hint` | hear which flat to scrape or, once only one order fits, who came next |
| `next`, `night 40` | open the following night, or any night, afresh |
| `help`, `quit` | read the rules, or leave |

You never have to guess. An order *fits* if it would leave the new scenery and all that your scrapes
found, even if you've been told that it's wrong. If a scrape could leave you too few to get down to
one order that fits, the stage manager stops you, and you keep it.

From night 13, guests join the eight regular painters, and one scrape is never enough. A guest's
habits may differ from night to night, so read them afresh. After a toast you can play on, until
night 365's. Nothing is saved, but `tmp/cake 40` starts on night 40.

A night usually gives you one scrape more than a perfect player might need. `--scrapes`, before or
after the night, gives every night of the sitting a count of your own, from 1 to 5. A night that
needs more than you asked for starts with the fewest that are enough, and its opening says so. So
`tmp/cake --scrapes 1` plays the whole year without the spare, and `tmp/cake --scrapes 5` lets you
look beneath every flat.

## Where the nights come from
The answers are in src/nights.stet and src/nights.txt. The second has a line for each night from the
13th. It was printed by the composer, a second program, which takes several minutes:

    stet build src/compose/main.stet -o tmp/compose
    tmp/compose 13 365

## What's proved
`stet prove` shows that the following hold for any input. The proofs take the tables of pictures and
habits and the list of nights as given, and they don't rule out a crash.

**The painters keep their habits.** In any order, a flat shows just what the habits make of it, with
one coat at most from each painter. Everyone has two or three habits, and a regular's never change.
The crew, the new scenery and every scrape agree with the true order.

**Your scrapes stay enough,** whichever flats you choose. While several orders fit, there's a scrape
that you're allowed, and once the scrapes are spent, only the true order fits. A scrape uncovers
just the flat that you named and costs one, or else it's refused for a true reason. Nothing else
costs a scrape, and a refused line changes nothing.

**Only the true order wins.** Names count as an answer just when they're the whole crew, once each.
A wrong order is turned down for a true reason, and changes nothing. The toast only goes to the
painter who made the cake. After it, nothing changes until you open a night or quit, and only `quit`
or winning night 365 ends the game before the input does.

**A night always starts afresh.** `night` and `next` leave the game just as if you'd started it on
that night with the same `--scrapes`, which never changes the case itself. The night starts with its
usual count or with yours, but never with fewer than the usual minus one. Its opening gives both
numbers exactly when the count isn't the one that you chose.

**The tables and hints don't lie.** The count of scrapes left is right, and so are the cells in the
tables of habits, scenery and replays, the picture in each scene of a dream, and the flats or the
scrape that are held against a wrong order. Whatever is painted has a joke. While several orders
fit, a hint names a flat that you may scrape and that rules one out. After that, each hint gives one
more turn of the true order. Putting those parts on the screen is only tested.

## What's only checked or tested
Whenever a night opens, the game checks that it starts with enough scrapes and, after the twelfth,
that no single scrape settles it. At the toast, it checks that there's exactly one cake. A failed
check would end the game, so tests open all 365 nights with every count of scrapes. They also check
that each has a carousel, a band, a cake that several could have painted and just one scrape to
spare, that no two look alike, and that your count is only raised to the fewest that are enough.
Nothing about the composer is proved, and the game doesn't rely on it.

Reading what you type is only tested: the command line, and which command, night, flat or painter
your words name. So is putting a screen together: that a command gets the right tables and
sentences, their width, the rest of the wording, such as the sentence on what a scrape found, and
that a refused scrape gives nothing away.

`stet test --scripts` checks screens in two ways. It compares whole sittings with the text in
src/samples. It also has a model player (src/reader.tests), which shares no code with the game, read
each opening and work out what the replies should be. That's done on every night, with every count
and after every series of scrapes, for `look`, hints, scrapes and each order that fits the scenery.

slow/every_order.py types all 700,512 orders of the year into the built game. It checks their
scenery, that only one wins each night, the width of every line, and that each night opens within a
second. `stet test` doesn't run it, so run it if the nights change.
