// Whole screens, as the owner wrote them. A name ends with its night's number, if it has one.

pub const opening_1 = """
  WHO PAINTED THE CAKE
  Night 1 of 365

  The sleeper was due another dream about exams, yet the curtain rose on a
  carousel, a brass band and a gigantic cake. The night crew are throwing a
  party and want to toast whoever painted that cake, but they all worked half
  asleep and remember nothing.

  On shift tonight: Bram, who is always hungry; Ines, who grew up on a pier;
  Odile, who would rather be at sea; Pim, who only likes round things.

  Each painter came through once, one after another, and repainted every flat
  that they have a habit for. A painter gives a flat one coat at most, but later
  painters may paint over it. Find the order they came in, and you've found who
  painted the cake.

  Habits (who turns what into what)
    Bram   moon > cake         boat > drum
    Ines   blackboard > whale  exam paper > boat  examiner > brass band
    Odile  desk > boat         clock > moon
    Pim    desk > carousel     boat > moon        drum > cake

  Scenery
    Flat     1         2      3           4           5
    Old      desk      clock  blackboard  exam paper  examiner
    Beneath  ?         ?      ?           ?           ?
    New      carousel  moon   whale       cake        brass band

  You have 2 scrapes left.

  Type a line:
    scrape 2    to see what's just beneath the top coat of flat 2
    Bram Ines Odile Pim
                to name an order, first to last (initials will do)
    look        to see the habits and the scenery again
    next        to go on to the next night
    night 40    to go to any night, from 1 to 365
    hint, help, quit
  """

pub const help_1 = """
  Each painter came through once, one after another, and repainted every flat
  that they have a habit for. A painter gives a flat one coat at most, but later
  painters may paint over it. Find the order they came in, and you've found who
  painted the cake.

  Type a line:
    scrape 2    to see what's just beneath the top coat of flat 2
    Bram Ines Odile Pim
                to name an order, first to last (initials will do)
    look        to see the habits and the scenery again
    next        to go on to the next night
    night 40    to go to any night, from 1 to 365
    hint, help, quit
  """

pub const opening_2 = """
  WHO PAINTED THE CAKE
  Night 2 of 365

  The sleeper was due another dream about exams, yet the curtain rose on a
  carousel, a brass band and a gigantic cake. The night crew are throwing a
  party and want to toast whoever painted that cake, but they all worked half
  asleep and remember nothing.

  On shift tonight: Cosmo, who sleeps on the ladder; Hattie, who wears two
  nightcaps; Ines, who grew up on a pier; Pim, who only likes round things.

  Each painter came through once, one after another, and repainted every flat
  that they have a habit for. A painter gives a flat one coat at most, but later
  painters may paint over it. Find the order they came in, and you've found who
  painted the cake.

  Habits (who turns what into what)
    Cosmo   clock > carousel    drum > moon        whale > brass band
    Hattie  desk > drum         examiner > whale   carousel > cake
    Ines    blackboard > whale  exam paper > boat  examiner > brass band
    Pim     desk > carousel     boat > moon        drum > cake

  Scenery
    Flat     1     2         3           4           5
    Old      desk  clock     blackboard  exam paper  examiner
    Beneath  ?     ?         ?           ?           ?
    New      cake  carousel  whale       boat        brass band

  You have 2 scrapes left.

  Type a line:
    scrape 2    to see what's just beneath the top coat of flat 2
    Cosmo Hattie Ines Pim
                to name an order, first to last (initials will do)
    look        to see the habits and the scenery again
    next        to go on to the next night
    night 40    to go to any night, from 1 to 365
    hint, help, quit
  """

pub const early_toast_1 = """
  The crew shut their eyes and go through it again.

    Old     desk      clock  blackboard  exam paper  examiner
    Ines    .         .      whale       boat        brass band
    Pim     carousel  .      .           moon        .
    Bram    .         .      .           cake        .
    Odile   .         moon   .           .           .
    Result  carousel  moon   whale       cake        brass band

  The curtain rises.

  The sleeper sits down at a carousel.
      A cleverer child's answers go by once a minute.
  High on the wall, a moon counts off the minutes.
      There are two weeks to go.
  The questions are chalked on a whale.
      It dives, taking the algebra with it.
  The sleeper turns over a cake and begins.
      At last, a subject with some layers to it.
  Down the aisle comes a brass band, looking for cheats.
      It calls for silence, in B flat.
  Then everybody sings, and the sleeper wakes with crumbs on the pillow.

  That's the dream, and that's the order! You named it before your scrapes had
  proved it.

  The stage manager climbs on a paint tin and raises a mug of cocoa.

  "To Bram, who painted the cake! We were asked for an exam, and we got it wrong
  in just the right order. May the sleeper never find out what was on the paper,
  and may we all do our best work with our eyes shut. Many happy returns!"

  Bram says it only looked like it needed icing, and asks if there's any left.

  Type next for night 2, or quit.
  """

pub const scraped_cake_1 = """
  You scrape a corner of the cake on flat 4, and find a moon.

    Flat     1         2      3           4           5
    Old      desk      clock  blackboard  exam paper  examiner
    Beneath  ?         ?      ?           moon        ?
    New      carousel  moon   whale       cake        brass band

  You have 1 scrape left.
  """

pub const toast_1 = """
  The crew shut their eyes and go through it again.

    Old     desk      clock  blackboard  exam paper  examiner
    Ines    .         .      whale       boat        brass band
    Pim     carousel  .      .           moon        .
    Bram    .         .      .           cake        .
    Odile   .         moon   .           .           .
    Result  carousel  moon   whale       cake        brass band

  The curtain rises.

  The sleeper sits down at a carousel.
      A cleverer child's answers go by once a minute.
  High on the wall, a moon counts off the minutes.
      There are two weeks to go.
  The questions are chalked on a whale.
      It dives, taking the algebra with it.
  The sleeper turns over a cake and begins.
      At last, a subject with some layers to it.
  Down the aisle comes a brass band, looking for cheats.
      It calls for silence, in B flat.
  Then everybody sings, and the sleeper wakes with crumbs on the pillow.

  That's the dream, and that's the order!

  The stage manager climbs on a paint tin and raises a mug of cocoa.

  "To Bram, who painted the cake! We were asked for an exam, and we got it wrong
  in just the right order. May the sleeper never find out what was on the paper,
  and may we all do our best work with our eyes shut. Many happy returns!"

  Bram says it only looked like it needed icing, and asks if there's any left.

  Type next for night 2, or quit.
  """

pub const opening_12 = """
  WHO PAINTED THE CAKE
  Night 12 of 365

  The sleeper was due another dream about exams, yet the curtain rose on a
  carousel, a brass band and a gigantic cake. The night crew are throwing a
  party and want to toast whoever painted that cake, but they all worked half
  asleep and remember nothing.

  On shift tonight: Cosmo, who sleeps on the ladder; Hattie, who wears two
  nightcaps; Ines, who grew up on a pier; Pim, who only likes round things;
  Tansy, who snores in tune; Wendell, who has a history with geese.

  Each painter came through once, one after another, and repainted every flat
  that they have a habit for. A painter gives a flat one coat at most, but later
  painters may paint over it. Find the order they came in, and you've found who
  painted the cake.

  Habits (who turns what into what)
    Cosmo    clock > carousel    drum > moon        whale > brass band
    Hattie   desk > drum         examiner > whale   carousel > cake
    Ines     blackboard > whale  exam paper > boat  examiner > brass band
    Pim      desk > carousel     boat > moon        drum > cake
    Tansy    drum > brass band   whale > boat       carousel > goose
    Wendell  clock > drum        boat > carousel    goose > cake

  Scenery
    Flat     1     2      3           4           5
    Old      desk  clock  blackboard  exam paper  examiner
    Beneath  ?     ?      ?           ?           ?
    New      cake  moon   brass band  carousel    brass band

  You have 3 scrapes left.

  Type a line:
    scrape 2    to see what's just beneath the top coat of flat 2
    Cosmo Hattie Ines Pim Tansy Wendell
                to name an order, first to last (initials will do)
    look        to see the habits and the scenery again
    next        to go on to the next night
    night 40    to go to any night, from 1 to 365
    hint, help, quit
  """

pub const early_toast_12 = """
  The crew shut their eyes and go through it again.

    Old      desk      clock  blackboard  exam paper  examiner
    Pim      carousel  .      .           .           .
    Tansy    goose     .      .           .           .
    Hattie   .         .      .           .           whale
    Ines     .         .      whale       boat        .
    Wendell  cake      drum   .           carousel    .
    Cosmo    .         moon   brass band  .           brass band
    Result   cake      moon   brass band  carousel    brass band

  The curtain rises.

  The sleeper sits down at a cake.
      Both elbows sink in as far as the jam.
  High on the wall, a moon counts off the minutes.
      There are two weeks to go.
  The questions are chalked on a brass band.
      Part two has marched off to the park.
  The sleeper turns over a carousel and begins.
      The horses paddle politely in the air.
  Down the aisle comes a brass band, looking for cheats.
      It calls for silence, in B flat.
  Then everybody sings, and the sleeper wakes with crumbs on the pillow.

  That's the dream, and that's the order! You named it before your scrapes had
  proved it.

  The stage manager climbs on a paint tin and raises a mug of cocoa.

  "To Wendell, who painted the cake! We were asked for an exam, and we got it
  wrong in just the right order. May the sleeper never find out what was on the
  paper, and may we all do our best work with our eyes shut. Many happy
  returns!"

  Wendell says that the goose knows what it did.

  Type next for night 13, or quit.
  """

pub const opening_3 = """
  WHO PAINTED THE CAKE
  Night 3 of 365

  The sleeper was due another dream about exams, yet the curtain rose on a
  carousel, a brass band and a gigantic cake. The night crew are throwing a
  party and want to toast whoever painted that cake, but they all worked half
  asleep and remember nothing.

  On shift tonight: Cosmo, who sleeps on the ladder; Hattie, who wears two
  nightcaps; Ines, who grew up on a pier; Pim, who only likes round things.

  Each painter came through once, one after another, and repainted every flat
  that they have a habit for. A painter gives a flat one coat at most, but later
  painters may paint over it. Find the order they came in, and you've found who
  painted the cake.

  Habits (who turns what into what)
    Cosmo   clock > carousel    drum > moon        whale > brass band
    Hattie  desk > drum         examiner > whale   carousel > cake
    Ines    blackboard > whale  exam paper > boat  examiner > brass band
    Pim     desk > carousel     boat > moon        drum > cake

  Scenery
    Flat     1     2         3           4           5
    Old      desk  clock     blackboard  exam paper  examiner
    Beneath  ?     ?         ?           ?           ?
    New      cake  carousel  brass band  boat        brass band

  You have 3 scrapes left.

  Type a line:
    scrape 2    to see what's just beneath the top coat of flat 2
    Cosmo Hattie Ines Pim
                to name an order, first to last (initials will do)
    look        to see the habits and the scenery again
    next        to go on to the next night
    night 40    to go to any night, from 1 to 365
    hint, help, quit
  """

pub const board_3 = """
  Habits (who turns what into what)
    Cosmo   clock > carousel    drum > moon        whale > brass band
    Hattie  desk > drum         examiner > whale   carousel > cake
    Ines    blackboard > whale  exam paper > boat  examiner > brass band
    Pim     desk > carousel     boat > moon        drum > cake

  Scenery
    Flat     1     2         3           4           5
    Old      desk  clock     blackboard  exam paper  examiner
    Beneath  ?     ?         ?           ?           ?
    New      cake  carousel  brass band  boat        brass band

  You have 3 scrapes left.
  """

pub const scraped_board_1 = """
  Habits (who turns what into what)
    Bram   moon > cake         boat > drum
    Ines   blackboard > whale  exam paper > boat  examiner > brass band
    Odile  desk > boat         clock > moon
    Pim    desk > carousel     boat > moon        drum > cake

  Scenery
    Flat     1         2      3           4           5
    Old      desk      clock  blackboard  exam paper  examiner
    Beneath  ?         ?      ?           moon        ?
    New      carousel  moon   whale       cake        brass band

  You have 1 scrape left.
  """

pub const one_scraped_1 = """
  You scrape a corner of the carousel on flat 1, and find a desk.

    Flat     1         2      3           4           5
    Old      desk      clock  blackboard  exam paper  examiner
    Beneath  desk      ?      ?           ?           ?
    New      carousel  moon   whale       cake        brass band

  You have 4 scrapes left.
  """

pub const two_scraped_1 = """
  You scrape a corner of the moon on flat 2, and find a clock.

    Flat     1         2      3           4           5
    Old      desk      clock  blackboard  exam paper  examiner
    Beneath  desk      clock  ?           ?           ?
    New      carousel  moon   whale       cake        brass band

  You have 3 scrapes left.
  """

pub const three_scraped_1 = """
  You scrape a corner of the whale on flat 3, and find a blackboard.

    Flat     1         2      3           4           5
    Old      desk      clock  blackboard  exam paper  examiner
    Beneath  desk      clock  blackboard  ?           ?
    New      carousel  moon   whale       cake        brass band

  You have 2 scrapes left.
  """

pub const four_scraped_1 = """
  You scrape a corner of the brass band on flat 5, and find an examiner.

    Flat     1         2      3           4           5
    Old      desk      clock  blackboard  exam paper  examiner
    Beneath  desk      clock  blackboard  ?           examiner
    New      carousel  moon   whale       cake        brass band

  You have 1 scrape left.
  """

pub const all_scraped_1 = """
  You scrape a corner of the cake on flat 4, and find a moon.

    Flat     1         2      3           4           5
    Old      desk      clock  blackboard  exam paper  examiner
    Beneath  desk      clock  blackboard  moon        examiner
    New      carousel  moon   whale       cake        brass band

  You have 0 scrapes left.
  """

pub const all_scraped_board_1 = """
  Habits (who turns what into what)
    Bram   moon > cake         boat > drum
    Ines   blackboard > whale  exam paper > boat  examiner > brass band
    Odile  desk > boat         clock > moon
    Pim    desk > carousel     boat > moon        drum > cake

  Scenery
    Flat     1         2      3           4           5
    Old      desk      clock  blackboard  exam paper  examiner
    Beneath  desk      clock  blackboard  moon        examiner
    New      carousel  moon   whale       cake        brass band

  You have 0 scrapes left.
  """

pub const caught_wrist = """
  The stage manager catches your wrist. "Not that one, or you could run out of
  scrapes with more than one order still in the running." You keep the scrape.
  """

pub const board_2 = """
  Habits (who turns what into what)
    Cosmo   clock > carousel    drum > moon        whale > brass band
    Hattie  desk > drum         examiner > whale   carousel > cake
    Ines    blackboard > whale  exam paper > boat  examiner > brass band
    Pim     desk > carousel     boat > moon        drum > cake

  Scenery
    Flat     1     2         3           4           5
    Old      desk  clock     blackboard  exam paper  examiner
    Beneath  ?     ?         ?           ?           ?
    New      cake  carousel  whale       boat        brass band

  You have 1 scrape left.
  """

pub const opening_13 = """
  WHO PAINTED THE CAKE
  Night 13 of 365

  The sleeper was due another dream about exams, yet the curtain rose on a
  carousel, a brass band and a gigantic cake. The night crew are throwing a
  party and want to toast whoever painted that cake, but they all worked half
  asleep and remember nothing.

  On shift tonight: Fergus, who brought his own pillow; Greta, who counts sheep
  out loud; Jasper, who paints in mittens; Pim, who only likes round things;
  Tansy, who snores in tune.

  Each painter came through once, one after another, and repainted every flat
  that they have a habit for. A painter gives a flat one coat at most, but later
  painters may paint over it. Find the order they came in, and you've found who
  painted the cake.

  Habits (who turns what into what)
    Fergus  clock > boat             exam paper > cake  examiner > cake
    Greta   blackboard > brass band  examiner > drum
    Jasper  exam paper > drum        goose > carousel
    Pim     desk > carousel          boat > moon        drum > cake
    Tansy   drum > brass band        whale > boat       carousel > goose

  Scenery
    Flat     1         2      3           4           5
    Old      desk      clock  blackboard  exam paper  examiner
    Beneath  ?         ?      ?           ?           ?
    New      carousel  boat   brass band  drum        cake

  You have 2 scrapes left.

  Type a line:
    scrape 2    to see what's just beneath the top coat of flat 2
    Fergus Greta Jasper Pim Tansy
                to name an order, first to last (initials will do)
    look        to see the habits and the scenery again
    next        to go on to the next night
    night 40    to go to any night, from 1 to 365
    hint, help, quit
  """

pub const one_scraped_13 = """
  You scrape a corner of the cake on flat 5, and find a drum.

    Flat     1         2      3           4           5
    Old      desk      clock  blackboard  exam paper  examiner
    Beneath  ?         ?      ?           ?           drum
    New      carousel  boat   brass band  drum        cake

  You have 1 scrape left.
  """

pub const two_scraped_13 = """
  You scrape a corner of the carousel on flat 1, and find a desk.

    Flat     1         2      3           4           5
    Old      desk      clock  blackboard  exam paper  examiner
    Beneath  desk      ?      ?           ?           drum
    New      carousel  boat   brass band  drum        cake

  You have 0 scrapes left.
  """

pub const toast_13 = """
  The crew shut their eyes and go through it again.

    Old     desk      clock  blackboard  exam paper  examiner
    Tansy   .         .      .           .           .
    Greta   .         .      brass band  .           drum
    Pim     carousel  .      .           .           cake
    Jasper  .         .      .           drum        .
    Fergus  .         boat   .           .           .
    Result  carousel  boat   brass band  drum        cake

  The curtain rises.

  The sleeper sits down at a carousel.
      A cleverer child's answers go by once a minute.
  High on the wall, a boat counts off the minutes.
      It is eight bells, and taking on water.
  The questions are chalked on a brass band.
      Part two has marched off to the park.
  The sleeper turns over a drum and begins.
      The answer to everything is boom.
  Down the aisle comes a cake, looking for cheats.
      It grows thinner with every desk it passes.
  Then everybody sings, and the sleeper wakes with crumbs on the pillow.

  That's the dream, and that's the order!

  The stage manager climbs on a paint tin and raises a mug of cocoa.

  "To Pim, who painted the cake! We were asked for an exam, and we got it wrong
  in just the right order. May the sleeper never find out what was on the paper,
  and may we all do our best work with our eyes shut. Many happy returns!"

  Pim blushes, and says that anything round is a cake if you love it enough.

  Type next for night 14, or quit.
  """

pub const opening_14 = """
  WHO PAINTED THE CAKE
  Night 14 of 365

  The sleeper was due another dream about exams, yet the curtain rose on a
  carousel, a brass band and a gigantic cake. The night crew are throwing a
  party and want to toast whoever painted that cake, but they all worked half
  asleep and remember nothing.

  On shift tonight: Fergus, who brought his own pillow; Greta, who counts sheep
  out loud; Ines, who grew up on a pier; Pim, who only likes round things;
  Wendell, who has a history with geese.

  Each painter came through once, one after another, and repainted every flat
  that they have a habit for. A painter gives a flat one coat at most, but later
  painters may paint over it. Find the order they came in, and you've found who
  painted the cake.

  Habits (who turns what into what)
    Fergus   desk > boat         clock > goose
    Greta    blackboard > boat   whale > boat       goose > drum
    Ines     blackboard > whale  exam paper > boat  examiner > brass band
    Pim      desk > carousel     boat > moon        drum > cake
    Wendell  clock > drum        boat > carousel    goose > cake

  Scenery
    Flat     1         2      3           4           5
    Old      desk      clock  blackboard  exam paper  examiner
    Beneath  ?         ?      ?           ?           ?
    New      carousel  cake   carousel    moon        brass band

  You have 2 scrapes left.

  Type a line:
    scrape 2    to see what's just beneath the top coat of flat 2
    Fergus Greta Ines Pim Wendell
                to name an order, first to last (initials will do)
    look        to see the habits and the scenery again
    next        to go on to the next night
    night 40    to go to any night, from 1 to 365
    hint, help, quit
  """

pub const scraped_moon_12 = """
  You scrape a corner of the moon on flat 2, and find a drum.

    Flat     1     2      3           4           5
    Old      desk  clock  blackboard  exam paper  examiner
    Beneath  ?     drum   ?           ?           ?
    New      cake  moon   brass band  carousel    brass band

  You have 4 scrapes left.
  """

pub const scraped_band_13 = """
  You scrape a corner of the brass band on flat 3, and find a blackboard.

    Flat     1         2      3           4           5
    Old      desk      clock  blackboard  exam paper  examiner
    Beneath  ?         ?      blackboard  ?           ?
    New      carousel  boat   brass band  drum        cake

  You have 4 scrapes left.
  """

pub const opening_365 = """
  WHO PAINTED THE CAKE
  Night 365 of 365

  The sleeper was due another dream about exams, yet the curtain rose on a
  carousel, a brass band and a gigantic cake. The night crew are throwing a
  party and want to toast whoever painted that cake, but they all worked half
  asleep and remember nothing.

  On shift tonight: Fergus, who brought his own pillow; Hattie, who wears two
  nightcaps; Ines, who grew up on a pier; Kester, who only came about the
  boiler; Ursula, who ought to be hibernating; Vesper, who is followed about by
  moths; Wendell, who has a history with geese.

  Each painter came through once, one after another, and repainted every flat
  that they have a habit for. A painter gives a flat one coat at most, but later
  painters may paint over it. Find the order they came in, and you've found who
  painted the cake.

  Habits (who turns what into what)
    Fergus   blackboard > carousel  exam paper > boat
    Hattie   desk > drum            examiner > whale   carousel > cake
    Ines     blackboard > whale     exam paper > boat  examiner > brass band
    Kester   boat > drum            drum > boat        goose > carousel
    Ursula   boat > brass band      goose > moon
    Vesper   carousel > goose       brass band > drum
    Wendell  clock > drum           boat > carousel    goose > cake

  Scenery
    Flat     1           2           3           4           5
    Old      desk        clock       blackboard  exam paper  examiner
    Beneath  ?           ?           ?           ?           ?
    New      brass band  brass band  cake        carousel    brass band

  You have 5 scrapes left.

  Type a line:
    scrape 2    to see what's just beneath the top coat of flat 2
    Fergus Hattie Ines Kester Ursula Vesper Wendell
                to name an order, first to last (initials will do)
    look        to see the habits and the scenery again
    next        to go on to the next night
    night 40    to go to any night, from 1 to 365
    hint, help, quit
  """

pub const board_1 = """
  Habits (who turns what into what)
    Bram   moon > cake         boat > drum
    Ines   blackboard > whale  exam paper > boat  examiner > brass band
    Odile  desk > boat         clock > moon
    Pim    desk > carousel     boat > moon        drum > cake

  Scenery
    Flat     1         2      3           4           5
    Old      desk      clock  blackboard  exam paper  examiner
    Beneath  ?         ?      ?           ?           ?
    New      carousel  moon   whale       cake        brass band

  You have 5 scrapes left.
  """

pub const one_scraped_365 = """
  You scrape a corner of the cake on flat 3, and find a carousel.

    Flat     1           2           3           4           5
    Old      desk        clock       blackboard  exam paper  examiner
    Beneath  ?           ?           carousel    ?           ?
    New      brass band  brass band  cake        carousel    brass band

  You have 2 scrapes left.
  """

pub const two_scraped_365 = """
  You scrape a corner of the carousel on flat 4, and find a boat.

    Flat     1           2           3           4           5
    Old      desk        clock       blackboard  exam paper  examiner
    Beneath  ?           ?           carousel    boat        ?
    New      brass band  brass band  cake        carousel    brass band

  You have 1 scrape left.
  """

pub const three_scraped_365 = """
  You scrape a corner of the brass band on flat 5, and find a boat.

    Flat     1           2           3           4           5
    Old      desk        clock       blackboard  exam paper  examiner
    Beneath  ?           ?           carousel    boat        boat
    New      brass band  brass band  cake        carousel    brass band

  You have 0 scrapes left.
  """

pub const scraped_board_365 = """
  Habits (who turns what into what)
    Fergus   blackboard > carousel  exam paper > boat
    Hattie   desk > drum            examiner > whale   carousel > cake
    Ines     blackboard > whale     exam paper > boat  examiner > brass band
    Kester   boat > drum            drum > boat        goose > carousel
    Ursula   boat > brass band      goose > moon
    Vesper   carousel > goose       brass band > drum
    Wendell  clock > drum           boat > carousel    goose > cake

  Scenery
    Flat     1           2           3           4           5
    Old      desk        clock       blackboard  exam paper  examiner
    Beneath  ?           ?           carousel    boat        boat
    New      brass band  brass band  cake        carousel    brass band

  You have 0 scrapes left.
  """

pub const toast_365 = """
  The crew shut their eyes and go through it again.

    Old      desk        clock       blackboard  exam paper  examiner
    Fergus   .           .           carousel    boat        .
    Ines     .           .           .           .           brass band
    Hattie   drum        .           cake        .           .
    Vesper   .           .           .           .           drum
    Wendell  .           drum        .           carousel    .
    Kester   boat        boat        .           .           boat
    Ursula   brass band  brass band  .           .           brass band
    Result   brass band  brass band  cake        carousel    brass band

  The curtain rises.

  The sleeper sits down at a brass band.
      The tuba offers to hold the ink.
  High on the wall, a brass band counts off the minutes.
      They keep going back to the chorus.
  The questions are chalked on a cake.
      They all say: how old are you now?
  The sleeper turns over a carousel and begins.
      The horses paddle politely in the air.
  Down the aisle comes a brass band, looking for cheats.
      It calls for silence, in B flat.
  Then everybody sings, and the sleeper wakes with crumbs on the pillow.

  That's the dream, and that's the order!

  The stage manager climbs on a paint tin and raises a mug of cocoa.

  "To Hattie, who painted the cake! We were asked for an exam, and we got it
  wrong in just the right order. May the sleeper never find out what was on the
  paper, and may we all do our best work with our eyes shut. Many happy
  returns!"

  Hattie lifts both nightcaps, and says that it had horses on a minute ago.

  That was the last case. Sleep well.
  """

pub const opening_200 = """
  WHO PAINTED THE CAKE
  Night 200 of 365

  The sleeper was due another dream about exams, yet the curtain rose on a
  carousel, a brass band and a gigantic cake. The night crew are throwing a
  party and want to toast whoever painted that cake, but they all worked half
  asleep and remember nothing.

  On shift tonight: Fergus, who brought his own pillow; Greta, who counts sheep
  out loud; Ines, who grew up on a pier; Pim, who only likes round things;
  Wendell, who has a history with geese; Yusuf, who usually does ceilings.

  Each painter came through once, one after another, and repainted every flat
  that they have a habit for. A painter gives a flat one coat at most, but later
  painters may paint over it. Find the order they came in, and you've found who
  painted the cake.

  Habits (who turns what into what)
    Fergus   blackboard > boat        whale > cake
    Greta    drum > whale             goose > carousel   carousel > drum
    Ines     blackboard > whale       exam paper > boat  examiner > brass band
    Pim      desk > carousel          boat > moon        drum > cake
    Wendell  clock > drum             boat > carousel    goose > cake
    Yusuf    exam paper > brass band  moon > brass band  goose > carousel

  Scenery
    Flat     1         2      3           4           5
    Old      desk      clock  blackboard  exam paper  examiner
    Beneath  ?         ?      ?           ?           ?
    New      carousel  cake   brass band  brass band  brass band

  You have 3 scrapes left.

  Type a line:
    scrape 2    to see what's just beneath the top coat of flat 2
    Fergus Greta Ines Pim Wendell Yusuf
                to name an order, first to last (initials will do)
    look        to see the habits and the scenery again
    next        to go on to the next night
    night 40    to go to any night, from 1 to 365
    hint, help, quit
  """

pub const one_scraped_200 = """
  You scrape a corner of the carousel on flat 1, and find a desk.

    Flat     1         2      3           4           5
    Old      desk      clock  blackboard  exam paper  examiner
    Beneath  desk      ?      ?           ?           ?
    New      carousel  cake   brass band  brass band  brass band

  You have 2 scrapes left.
  """

pub const scraped_board_200 = """
  Habits (who turns what into what)
    Fergus   blackboard > boat        whale > cake
    Greta    drum > whale             goose > carousel   carousel > drum
    Ines     blackboard > whale       exam paper > boat  examiner > brass band
    Pim      desk > carousel          boat > moon        drum > cake
    Wendell  clock > drum             boat > carousel    goose > cake
    Yusuf    exam paper > brass band  moon > brass band  goose > carousel

  Scenery
    Flat     1         2      3           4           5
    Old      desk      clock  blackboard  exam paper  examiner
    Beneath  desk      ?      ?           ?           ?
    New      carousel  cake   brass band  brass band  brass band

  You have 2 scrapes left.
  """

pub const opening_16 = """
  WHO PAINTED THE CAKE
  Night 16 of 365

  The sleeper was due another dream about exams, yet the curtain rose on a
  carousel, a brass band and a gigantic cake. The night crew are throwing a
  party and want to toast whoever painted that cake, but they all worked half
  asleep and remember nothing.

  On shift tonight: Bram, who is always hungry; Ines, who grew up on a pier;
  Pim, who only likes round things; Vesper, who is followed about by moths;
  Yusuf, who usually does ceilings.

  Each painter came through once, one after another, and repainted every flat
  that they have a habit for. A painter gives a flat one coat at most, but later
  painters may paint over it. Find the order they came in, and you've found who
  painted the cake.

  Habits (who turns what into what)
    Bram    moon > cake         boat > drum
    Ines    blackboard > whale  exam paper > boat  examiner > brass band
    Pim     desk > carousel     boat > moon        drum > cake
    Vesper  clock > brass band  brass band > boat
    Yusuf   exam paper > goose  boat > goose       drum > boat

  Scenery
    Flat     1         2           3           4           5
    Old      desk      clock       blackboard  exam paper  examiner
    Beneath  ?         ?           ?           ?           ?
    New      carousel  brass band  whale       goose       cake

  You have 3 scrapes left.

  Type a line:
    scrape 2    to see what's just beneath the top coat of flat 2
    Bram Ines Pim Vesper Yusuf
                to name an order, first to last (initials will do)
    look        to see the habits and the scenery again
    next        to go on to the next night
    night 40    to go to any night, from 1 to 365
    hint, help, quit
  """

pub const help_16 = """
  Each painter came through once, one after another, and repainted every flat
  that they have a habit for. A painter gives a flat one coat at most, but later
  painters may paint over it. Find the order they came in, and you've found who
  painted the cake.

  Type a line:
    scrape 2    to see what's just beneath the top coat of flat 2
    Bram Ines Pim Vesper Yusuf
                to name an order, first to last (initials will do)
    look        to see the habits and the scenery again
    next        to go on to the next night
    night 40    to go to any night, from 1 to 365
    hint, help, quit
  """

pub const one_scraped_16 = """
  You scrape a corner of the goose on flat 4, and find a boat.

    Flat     1         2           3           4           5
    Old      desk      clock       blackboard  exam paper  examiner
    Beneath  ?         ?           ?           boat        ?
    New      carousel  brass band  whale       goose       cake

  You have 2 scrapes left.
  """

pub const two_scraped_16 = """
  You scrape a corner of the cake on flat 5, and find a moon.

    Flat     1         2           3           4           5
    Old      desk      clock       blackboard  exam paper  examiner
    Beneath  ?         ?           ?           boat        moon
    New      carousel  brass band  whale       goose       cake

  You have 1 scrape left.
  """

pub const toast_16 = """
  The crew shut their eyes and go through it again.

    Old     desk      clock       blackboard  exam paper  examiner
    Ines    .         .           whale       boat        brass band
    Yusuf   .         .           .           goose       .
    Vesper  .         brass band  .           .           boat
    Pim     carousel  .           .           .           moon
    Bram    .         .           .           .           cake
    Result  carousel  brass band  whale       goose       cake

  The curtain rises.

  The sleeper sits down at a carousel.
      A cleverer child's answers go by once a minute.
  High on the wall, a brass band counts off the minutes.
      They keep going back to the chorus.
  The questions are chalked on a whale.
      It dives, taking the algebra with it.
  The sleeper turns over a goose and begins.
      Nobody has ever turned it over before.
  Down the aisle comes a cake, looking for cheats.
      It grows thinner with every desk it passes.
  Then everybody sings, and the sleeper wakes with crumbs on the pillow.

  That's the dream, and that's the order!

  The stage manager climbs on a paint tin and raises a mug of cocoa.

  "To Bram, who painted the cake! We were asked for an exam, and we got it wrong
  in just the right order. May the sleeper never find out what was on the paper,
  and may we all do our best work with our eyes shut. Many happy returns!"

  Bram says it only looked like it needed icing, and asks if there's any left.

  Type next for night 17, or quit.
  """

pub const raised_opening_341 = """
  WHO PAINTED THE CAKE
  Night 341 of 365

  The sleeper was due another dream about exams, yet the curtain rose on a
  carousel, a brass band and a gigantic cake. The night crew are throwing a
  party and want to toast whoever painted that cake, but they all worked half
  asleep and remember nothing.

  On shift tonight: Fergus, who brought his own pillow; Greta, who counts sheep
  out loud; Ines, who grew up on a pier; Kester, who only came about the boiler;
  Pim, who only likes round things; Ursula, who ought to be hibernating;
  Wendell, who has a history with geese.

  Each painter came through once, one after another, and repainted every flat
  that they have a habit for. A painter gives a flat one coat at most, but later
  painters may paint over it. Find the order they came in, and you've found who
  painted the cake.

  Habits (who turns what into what)
    Fergus   exam paper > brass band  carousel > moon
    Greta    blackboard > drum        whale > boat
    Ines     blackboard > whale       exam paper > boat  examiner > brass band
    Kester   moon > carousel          drum > goose
    Pim      desk > carousel          boat > moon        drum > cake
    Ursula   clock > cake             boat > cake
    Wendell  clock > drum             boat > carousel    goose > cake

  Scenery
    Flat     1         2      3           4           5
    Old      desk      clock  blackboard  exam paper  examiner
    Beneath  ?         ?      ?           ?           ?
    New      carousel  drum   cake        carousel    brass band

  You have 3 scrapes left.

  You asked for 2, but this night may need 3.

  Type a line:
    scrape 2    to see what's just beneath the top coat of flat 2
    Fergus Greta Ines Kester Pim Ursula Wendell
                to name an order, first to last (initials will do)
    look        to see the habits and the scenery again
    next        to go on to the next night
    night 40    to go to any night, from 1 to 365
    hint, help, quit
  """

pub const board_341 = """
  Habits (who turns what into what)
    Fergus   exam paper > brass band  carousel > moon
    Greta    blackboard > drum        whale > boat
    Ines     blackboard > whale       exam paper > boat  examiner > brass band
    Kester   moon > carousel          drum > goose
    Pim      desk > carousel          boat > moon        drum > cake
    Ursula   clock > cake             boat > cake
    Wendell  clock > drum             boat > carousel    goose > cake

  Scenery
    Flat     1         2      3           4           5
    Old      desk      clock  blackboard  exam paper  examiner
    Beneath  ?         ?      ?           ?           ?
    New      carousel  drum   cake        carousel    brass band

  You have 3 scrapes left.
  """

pub const help_341 = """
  Each painter came through once, one after another, and repainted every flat
  that they have a habit for. A painter gives a flat one coat at most, but later
  painters may paint over it. Find the order they came in, and you've found who
  painted the cake.

  Type a line:
    scrape 2    to see what's just beneath the top coat of flat 2
    Fergus Greta Ines Kester Pim Ursula Wendell
                to name an order, first to last (initials will do)
    look        to see the habits and the scenery again
    next        to go on to the next night
    night 40    to go to any night, from 1 to 365
    hint, help, quit
  """

pub const one_scraped_341 = """
  You scrape a corner of the carousel on flat 1, and find a moon.

    Flat     1         2      3           4           5
    Old      desk      clock  blackboard  exam paper  examiner
    Beneath  moon      ?      ?           ?           ?
    New      carousel  drum   cake        carousel    brass band

  You have 2 scrapes left.
  """

pub const opening_4 = """
  WHO PAINTED THE CAKE
  Night 4 of 365

  The sleeper was due another dream about exams, yet the curtain rose on a
  carousel, a brass band and a gigantic cake. The night crew are throwing a
  party and want to toast whoever painted that cake, but they all worked half
  asleep and remember nothing.

  On shift tonight: Bram, who is always hungry; Cosmo, who sleeps on the ladder;
  Ines, who grew up on a pier; Odile, who would rather be at sea; Pim, who only
  likes round things.

  Each painter came through once, one after another, and repainted every flat
  that they have a habit for. A painter gives a flat one coat at most, but later
  painters may paint over it. Find the order they came in, and you've found who
  painted the cake.

  Habits (who turns what into what)
    Bram   moon > cake         boat > drum
    Cosmo  clock > carousel    drum > moon        whale > brass band
    Ines   blackboard > whale  exam paper > boat  examiner > brass band
    Odile  desk > boat         clock > moon
    Pim    desk > carousel     boat > moon        drum > cake

  Scenery
    Flat     1     2         3           4           5
    Old      desk  clock     blackboard  exam paper  examiner
    Beneath  ?     ?         ?           ?           ?
    New      cake  carousel  whale       boat        brass band

  You have 1 scrape left.

  Type a line:
    scrape 2    to see what's just beneath the top coat of flat 2
    Bram Cosmo Ines Odile Pim
                to name an order, first to last (initials will do)
    look        to see the habits and the scenery again
    next        to go on to the next night
    night 40    to go to any night, from 1 to 365
    hint, help, quit
  """

pub const opening_340 = """
  WHO PAINTED THE CAKE
  Night 340 of 365

  The sleeper was due another dream about exams, yet the curtain rose on a
  carousel, a brass band and a gigantic cake. The night crew are throwing a
  party and want to toast whoever painted that cake, but they all worked half
  asleep and remember nothing.

  On shift tonight: Dagmar, who is on loan from a nightmare; Hattie, who wears
  two nightcaps; Ines, who grew up on a pier; Jasper, who paints in mittens;
  Kester, who only came about the boiler; Pim, who only likes round things;
  Zinnia, who yawns in three languages.

  Each painter came through once, one after another, and repainted every flat
  that they have a habit for. A painter gives a flat one coat at most, but later
  painters may paint over it. Find the order they came in, and you've found who
  painted the cake.

  Habits (who turns what into what)
    Dagmar  boat > carousel     drum > carousel
    Hattie  desk > drum         examiner > whale     carousel > cake
    Ines    blackboard > whale  exam paper > boat    examiner > brass band
    Jasper  exam paper > cake   moon > carousel
    Kester  boat > brass band   carousel > goose
    Pim     desk > carousel     boat > moon          drum > cake
    Zinnia  clock > boat        examiner > carousel  drum > moon

  Scenery
    Flat     1     2         3           4           5
    Old      desk  clock     blackboard  exam paper  examiner
    Beneath  ?     ?         ?           ?           ?
    New      cake  carousel  whale       goose       brass band

  You have 2 scrapes left.

  Type a line:
    scrape 2    to see what's just beneath the top coat of flat 2
    Dagmar Hattie Ines Jasper Kester Pim Zinnia
                to name an order, first to last (initials will do)
    look        to see the habits and the scenery again
    next        to go on to the next night
    night 40    to go to any night, from 1 to 365
    hint, help, quit
  """

pub const one_scraped_340 = """
  You scrape a corner of the cake on flat 1, and find a drum.

    Flat     1     2         3           4           5
    Old      desk  clock     blackboard  exam paper  examiner
    Beneath  drum  ?         ?           ?           ?
    New      cake  carousel  whale       goose       brass band

  You have 1 scrape left.
  """

pub const two_scraped_340 = """
  You scrape a corner of the carousel on flat 2, and find a moon.

    Flat     1     2         3           4           5
    Old      desk  clock     blackboard  exam paper  examiner
    Beneath  drum  moon      ?           ?           ?
    New      cake  carousel  whale       goose       brass band

  You have 0 scrapes left.
  """

pub const toast_340 = """
  The crew shut their eyes and go through it again.

    Old     desk  clock     blackboard  exam paper  examiner
    Ines    .     .         whale       boat        brass band
    Dagmar  .     .         .           carousel    .
    Kester  .     .         .           goose       .
    Zinnia  .     boat      .           .           .
    Hattie  drum  .         .           .           .
    Pim     cake  moon      .           .           .
    Jasper  .     carousel  .           .           .
    Result  cake  carousel  whale       goose       brass band

  The curtain rises.

  The sleeper sits down at a cake.
      Both elbows sink in as far as the jam.
  High on the wall, a carousel counts off the minutes.
      It is ten to the spotted horse.
  The questions are chalked on a whale.
      It dives, taking the algebra with it.
  The sleeper turns over a goose and begins.
      Nobody has ever turned it over before.
  Down the aisle comes a brass band, looking for cheats.
      It calls for silence, in B flat.
  Then everybody sings, and the sleeper wakes with crumbs on the pillow.

  That's the dream, and that's the order!

  The stage manager climbs on a paint tin and raises a mug of cocoa.

  "To Pim, who painted the cake! We were asked for an exam, and we got it wrong
  in just the right order. May the sleeper never find out what was on the paper,
  and may we all do our best work with our eyes shut. Many happy returns!"

  Pim blushes, and says that anything round is a cake if you love it enough.

  Type next for night 341, or quit.
  """

pub const usage = """
  usage: cake [options] [NIGHT]
  Who Painted the Cake: work out the order that a dream's painters came in.
    NIGHT        the case to play, from 1 to 365
    --scrapes N  scrapes for each night, from 1 to 5 (more if it needs them)
    -h, --help
  """

pub const spent_1 = """
  You scrape a corner of the cake on flat 4, and find a moon.

    Flat     1         2      3           4           5
    Old      desk      clock  blackboard  exam paper  examiner
    Beneath  desk      ?      ?           moon        ?
    New      carousel  moon   whale       cake        brass band

  You have 0 scrapes left.
  """
