// Whole screens, as the owner wrote them. A name ends with its night's number, if it has one.

pub const early_toast_1 = """
  The crew shut their eyes and go through it again.

    Old     desk      clock  blackboard  exam paper  examiner
    Ines    .         .      whale       boat        brass band
    Pim     carousel  .      .           moon        .
    Bram    .         .      .           cake        .
    Odile   .         moon   .           .           .
    Result  carousel  moon   whale       cake        brass band

  The curtain rises.

  The sleeper sits down at a carousel.
      A cleverer child's answers go by once a minute.
  High on the wall, a moon counts off the minutes.
      There are two weeks to go.
  The questions are chalked on a whale.
      It dives, taking the algebra with it.
  The sleeper turns over a cake and begins.
      At last, a subject with some layers to it.
  Down the aisle comes a brass band, looking for cheats.
      It calls for silence, in B flat.
  Then everybody sings, and the sleeper wakes with crumbs on the pillow.

  That's the dream, and that's the order! You named it before your scrapes had
  proved it.

  The stage manager climbs on a paint tin and raises a mug of cocoa.

  "To Bram, who painted the cake! We were asked for an exam, and we got it wrong
  in just the right order. May the sleeper never find out what was on the paper,
  and may we all do our best work with our eyes shut. Many happy returns!"

  Bram says it only looked like it needed icing, and asks if there's any left.

  Type next for night 2, or quit.
  """

pub const toast_1 = """
  The crew shut their eyes and go through it again.

    Old     desk      clock  blackboard  exam paper  examiner
    Ines    .         .      whale       boat        brass band
    Pim     carousel  .      .           moon        .
    Bram    .         .      .           cake        .
    Odile   .         moon   .           .           .
    Result  carousel  moon   whale       cake        brass band

  The curtain rises.

  The sleeper sits down at a carousel.
      A cleverer child's answers go by once a minute.
  High on the wall, a moon counts off the minutes.
      There are two weeks to go.
  The questions are chalked on a whale.
      It dives, taking the algebra with it.
  The sleeper turns over a cake and begins.
      At last, a subject with some layers to it.
  Down the aisle comes a brass band, looking for cheats.
      It calls for silence, in B flat.
  Then everybody sings, and the sleeper wakes with crumbs on the pillow.

  That's the dream, and that's the order!

  The stage manager climbs on a paint tin and raises a mug of cocoa.

  "To Bram, who painted the cake! We were asked for an exam, and we got it wrong
  in just the right order. May the sleeper never find out what was on the paper,
  and may we all do our best work with our eyes shut. Many happy returns!"

  Bram says it only looked like it needed icing, and asks if there's any left.

  Type next for night 2, or quit.
  """

pub const early_toast_12 = """
  The crew shut their eyes and go through it again.

    Old      desk      clock  blackboard  exam paper  examiner
    Pim      carousel  .      .           .           .
    Tansy    goose     .      .           .           .
    Hattie   .         .      .           .           whale
    Ines     .         .      whale       boat        .
    Wendell  cake      drum   .           carousel    .
    Cosmo    .         moon   brass band  .           brass band
    Result   cake      moon   brass band  carousel    brass band

  The curtain rises.

  The sleeper sits down at a cake.
      Both elbows sink in as far as the jam.
  High on the wall, a moon counts off the minutes.
      There are two weeks to go.
  The questions are chalked on a brass band.
      Part two has marched off to the park.
  The sleeper turns over a carousel and begins.
      The horses paddle politely in the air.
  Down the aisle comes a brass band, looking for cheats.
      It calls for silence, in B flat.
  Then everybody sings, and the sleeper wakes with crumbs on the pillow.

  That's the dream, and that's the order! You named it before your scrapes had
  proved it.

  The stage manager climbs on a paint tin and raises a mug of cocoa.

  "To Wendell, who painted the cake! We were asked for an exam, and we got it
  wrong in just the right order. May the sleeper never find out what was on the
  paper, and may we all do our best work with our eyes shut. Many happy
  returns!"

  Wendell says that the goose knows what it did.

  Type next for night 13, or quit.
  """

pub const caught_wrist = """
  The stage manager catches your wrist. "Not that one, or you could run out of
  scrapes with more than one order still in the running." You keep the scrape.
  """

pub const toast_13 = """
  The crew shut their eyes and go through it again.

    Old     desk      clock  blackboard  exam paper  examiner
    Tansy   .         .      .           .           .
    Greta   .         .      brass band  .           drum
    Pim     carousel  .      .           .           cake
    Jasper  .         .      .           drum        .
    Fergus  .         boat   .           .           .
    Result  carousel  boat   brass band  drum        cake

  The curtain rises.

  The sleeper sits down at a carousel.
      A cleverer child's answers go by once a minute.
  High on the wall, a boat counts off the minutes.
      It is eight bells, and taking on water.
  The questions are chalked on a brass band.
      Part two has marched off to the park.
  The sleeper turns over a drum and begins.
      The answer to everything is boom.
  Down the aisle comes a cake, looking for cheats.
      It grows thinner with every desk it passes.
  Then everybody sings, and the sleeper wakes with crumbs on the pillow.

  That's the dream, and that's the order!

  The stage manager climbs on a paint tin and raises a mug of cocoa.

  "To Pim, who painted the cake! We were asked for an exam, and we got it wrong
  in just the right order. May the sleeper never find out what was on the paper,
  and may we all do our best work with our eyes shut. Many happy returns!"

  Pim blushes, and says that anything round is a cake if you love it enough.

  Type next for night 14, or quit.
  """

pub const toast_365 = """
  The crew shut their eyes and go through it again.

    Old      desk        clock       blackboard  exam paper  examiner
    Fergus   .           .           carousel    boat        .
    Ines     .           .           .           .           brass band
    Hattie   drum        .           cake        .           .
    Vesper   .           .           .           .           drum
    Wendell  .           drum        .           carousel    .
    Kester   boat        boat        .           .           boat
    Ursula   brass band  brass band  .           .           brass band
    Result   brass band  brass band  cake        carousel    brass band

  The curtain rises.

  The sleeper sits down at a brass band.
      The tuba offers to hold the ink.
  High on the wall, a brass band counts off the minutes.
      They keep going back to the chorus.
  The questions are chalked on a cake.
      They all say: how old are you now?
  The sleeper turns over a carousel and begins.
      The horses paddle politely in the air.
  Down the aisle comes a brass band, looking for cheats.
      It calls for silence, in B flat.
  Then everybody sings, and the sleeper wakes with crumbs on the pillow.

  That's the dream, and that's the order!

  The stage manager climbs on a paint tin and raises a mug of cocoa.

  "To Hattie, who painted the cake! We were asked for an exam, and we got it
  wrong in just the right order. May the sleeper never find out what was on the
  paper, and may we all do our best work with our eyes shut. Many happy
  returns!"

  Hattie lifts both nightcaps, and says that it had horses on a minute ago.

  That was the last case. Sleep well.
  """

pub const toast_16 = """
  The crew shut their eyes and go through it again.

    Old     desk      clock       blackboard  exam paper  examiner
    Ines    .         .           whale       boat        brass band
    Yusuf   .         .           .           goose       .
    Vesper  .         brass band  .           .           boat
    Pim     carousel  .           .           .           moon
    Bram    .         .           .           .           cake
    Result  carousel  brass band  whale       goose       cake

  The curtain rises.

  The sleeper sits down at a carousel.
      A cleverer child's answers go by once a minute.
  High on the wall, a brass band counts off the minutes.
      They keep going back to the chorus.
  The questions are chalked on a whale.
      It dives, taking the algebra with it.
  The sleeper turns over a goose and begins.
      Nobody has ever turned it over before.
  Down the aisle comes a cake, looking for cheats.
      It grows thinner with every desk it passes.
  Then everybody sings, and the sleeper wakes with crumbs on the pillow.

  That's the dream, and that's the order!

  The stage manager climbs on a paint tin and raises a mug of cocoa.

  "To Bram, who painted the cake! We were asked for an exam, and we got it wrong
  in just the right order. May the sleeper never find out what was on the paper,
  and may we all do our best work with our eyes shut. Many happy returns!"

  Bram says it only looked like it needed icing, and asks if there's any left.

  Type next for night 17, or quit.
  """

pub const toast_340 = """
  The crew shut their eyes and go through it again.

    Old     desk  clock     blackboard  exam paper  examiner
    Ines    .     .         whale       boat        brass band
    Dagmar  .     .         .           carousel    .
    Kester  .     .         .           goose       .
    Zinnia  .     boat      .           .           .
    Hattie  drum  .         .           .           .
    Pim     cake  moon      .           .           .
    Jasper  .     carousel  .           .           .
    Result  cake  carousel  whale       goose       brass band

  The curtain rises.

  The sleeper sits down at a cake.
      Both elbows sink in as far as the jam.
  High on the wall, a carousel counts off the minutes.
      It is ten to the spotted horse.
  The questions are chalked on a whale.
      It dives, taking the algebra with it.
  The sleeper turns over a goose and begins.
      Nobody has ever turned it over before.
  Down the aisle comes a brass band, looking for cheats.
      It calls for silence, in B flat.
  Then everybody sings, and the sleeper wakes with crumbs on the pillow.

  That's the dream, and that's the order!

  The stage manager climbs on a paint tin and raises a mug of cocoa.

  "To Pim, who painted the cake! We were asked for an exam, and we got it wrong
  in just the right order. May the sleeper never find out what was on the paper,
  and may we all do our best work with our eyes shut. Many happy returns!"

  Pim blushes, and says that anything round is a cake if you love it enough.

  Type next for night 341, or quit.
  """

pub const usage = """
  usage: cake [options] [NIGHT]
  Who Painted the Cake: work out the order that a dream's painters came in.
    NIGHT        the case to play, from 1 to 365
    --scrapes N  scrapes for each night, from 1 to 5 (more if it needs them)
    -h, --help
  """
