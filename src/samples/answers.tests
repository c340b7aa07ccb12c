// What a sitting should show when an order is named. The words are the owner's, and nothing here
// comes from the game's code.

// How one order plays out, whether it's right or wrong.
pub data Performance { replay: Text, dream: Text }

pub fn Performance.followed_by(self, ending: Str) -> Text {
  """
    The crew shut their eyes and go through it again.

    {@replay}

    The curtain rises.

    {@dream}

    {ending}
    """
}

// A night's true order, and its toast.
pub data Win { performance: Performance, toast: Text }

pub fn Win.proved(self) -> Text { @reply("That's the dream, and that's the order!") }

pub fn Win.early(self) -> Text {
  @reply("""
    That's the dream, and that's the order! You named it before your scrapes had
    proved it.
    """)
}

fn Win.reply(self, verdict: Str) -> Text {
  @performance.followed_by("""
    {verdict}

    The stage manager climbs on a paint tin and raises a mug of cocoa.

    {@toast}
    """)
}

pub const win_1 = Win {
  performance: Performance {
    replay: """
        Old     desk      clock  blackboard  exam paper  examiner
        Ines    .         .      whale       boat        brass band
        Pim     carousel  .      .           moon        .
        Bram    .         .      .           cake        .
        Odile   .         moon   .           .           .
        Result  carousel  moon   whale       cake        brass band
      """,
    dream: """
      The sleeper sits down at a carousel.
          A cleverer child's answers go by once a minute.
      High on the wall, a moon counts off the minutes.
          There are two weeks to go.
      The questions are chalked on a whale.
          It dives, taking the algebra with it.
      The sleeper turns over a cake and begins.
          At last, a subject with some layers to it.
      Down the aisle comes a brass band, looking for cheats.
          It calls for silence, in B flat.
      Then everybody sings, and the sleeper wakes with crumbs on the pillow.
      """,
  },
  toast: """
    "To Bram, who painted the cake! We were asked for an exam, and we got it wrong
    in just the right order. May the sleeper never find out what was on the paper,
    and may we all do our best work with our eyes shut. Many happy returns!"

    Bram says it only looked like it needed icing, and asks if there's any left.

    Type next for night 2, or quit.
    """,
}

pub const win_12 = Win {
  performance: Performance {
    replay: """
        Old      desk      clock  blackboard  exam paper  examiner
        Pim      carousel  .      .           .           .
        Tansy    goose     .      .           .           .
        Hattie   .         .      .           .           whale
        Ines     .         .      whale       boat        .
        Wendell  cake      drum   .           carousel    .
        Cosmo    .         moon   brass band  .           brass band
        Result   cake      moon   brass band  carousel    brass band
      """,
    dream: """
      The sleeper sits down at a cake.
          Both elbows sink in as far as the jam.
      High on the wall, a moon counts off the minutes.
          There are two weeks to go.
      The questions are chalked on a brass band.
          Part two has marched off to the park.
      The sleeper turns over a carousel and begins.
          The horses paddle politely in the air.
      Down the aisle comes a brass band, looking for cheats.
          It calls for silence, in B flat.
      Then everybody sings, and the sleeper wakes with crumbs on the pillow.
      """,
  },
  toast: """
    "To Wendell, who painted the cake! We were asked for an exam, and we got it
    wrong in just the right order. May the sleeper never find out what was on the
    paper, and may we all do our best work with our eyes shut. Many happy
    returns!"

    Wendell says that the goose knows what it did.

    Type next for night 13, or quit.
    """,
}

pub const win_13 = Win {
  performance: Performance {
    replay: """
        Old     desk      clock  blackboard  exam paper  examiner
        Tansy   .         .      .           .           .
        Greta   .         .      brass band  .           drum
        Pim     carousel  .      .           .           cake
        Jasper  .         .      .           drum        .
        Fergus  .         boat   .           .           .
        Result  carousel  boat   brass band  drum        cake
      """,
    dream: """
      The sleeper sits down at a carousel.
          A cleverer child's answers go by once a minute.
      High on the wall, a boat counts off the minutes.
          It is eight bells, and taking on water.
      The questions are chalked on a brass band.
          Part two has marched off to the park.
      The sleeper turns over a drum and begins.
          The answer to everything is boom.
      Down the aisle comes a cake, looking for cheats.
          It grows thinner with every desk it passes.
      Then everybody sings, and the sleeper wakes with crumbs on the pillow.
      """,
  },
  toast: """
    "To Pim, who painted the cake! We were asked for an exam, and we got it wrong
    in just the right order. May the sleeper never find out what was on the paper,
    and may we all do our best work with our eyes shut. Many happy returns!"

    Pim blushes, and says that anything round is a cake if you love it enough.

    Type next for night 14, or quit.
    """,
}

pub const win_16 = Win {
  performance: Performance {
    replay: """
        Old     desk      clock       blackboard  exam paper  examiner
        Ines    .         .           whale       boat        brass band
        Yusuf   .         .           .           goose       .
        Vesper  .         brass band  .           .           boat
        Pim     carousel  .           .           .           moon
        Bram    .         .           .           .           cake
        Result  carousel  brass band  whale       goose       cake
      """,
    dream: """
      The sleeper sits down at a carousel.
          A cleverer child's answers go by once a minute.
      High on the wall, a brass band counts off the minutes.
          They keep going back to the chorus.
      The questions are chalked on a whale.
          It dives, taking the algebra with it.
      The sleeper turns over a goose and begins.
          Nobody has ever turned it over before.
      Down the aisle comes a cake, looking for cheats.
          It grows thinner with every desk it passes.
      Then everybody sings, and the sleeper wakes with crumbs on the pillow.
      """,
  },
  toast: """
    "To Bram, who painted the cake! We were asked for an exam, and we got it wrong
    in just the right order. May the sleeper never find out what was on the paper,
    and may we all do our best work with our eyes shut. Many happy returns!"

    Bram says it only looked like it needed icing, and asks if there's any left.

    Type next for night 17, or quit.
    """,
}

pub const win_340 = Win {
  performance: Performance {
    replay: """
        Old     desk  clock     blackboard  exam paper  examiner
        Ines    .     .         whale       boat        brass band
        Dagmar  .     .         .           carousel    .
        Kester  .     .         .           goose       .
        Zinnia  .     boat      .           .           .
        Hattie  drum  .         .           .           .
        Pim     cake  moon      .           .           .
        Jasper  .     carousel  .           .           .
        Result  cake  carousel  whale       goose       brass band
      """,
    dream: """
      The sleeper sits down at a cake.
          Both elbows sink in as far as the jam.
      High on the wall, a carousel counts off the minutes.
          It is ten to the spotted horse.
      The questions are chalked on a whale.
          It dives, taking the algebra with it.
      The sleeper turns over a goose and begins.
          Nobody has ever turned it over before.
      Down the aisle comes a brass band, looking for cheats.
          It calls for silence, in B flat.
      Then everybody sings, and the sleeper wakes with crumbs on the pillow.
      """,
  },
  toast: """
    "To Pim, who painted the cake! We were asked for an exam, and we got it wrong
    in just the right order. May the sleeper never find out what was on the paper,
    and may we all do our best work with our eyes shut. Many happy returns!"

    Pim blushes, and says that anything round is a cake if you love it enough.

    Type next for night 341, or quit.
    """,
}

pub const win_365 = Win {
  performance: Performance {
    replay: """
        Old      desk        clock       blackboard  exam paper  examiner
        Fergus   .           .           carousel    boat        .
        Ines     .           .           .           .           brass band
        Hattie   drum        .           cake        .           .
        Vesper   .           .           .           .           drum
        Wendell  .           drum        .           carousel    .
        Kester   boat        boat        .           .           boat
        Ursula   brass band  brass band  .           .           brass band
        Result   brass band  brass band  cake        carousel    brass band
      """,
    dream: """
      The sleeper sits down at a brass band.
          The tuba offers to hold the ink.
      High on the wall, a brass band counts off the minutes.
          They keep going back to the chorus.
      The questions are chalked on a cake.
          They all say: how old are you now?
      The sleeper turns over a carousel and begins.
          The horses paddle politely in the air.
      Down the aisle comes a brass band, looking for cheats.
          It calls for silence, in B flat.
      Then everybody sings, and the sleeper wakes with crumbs on the pillow.
      """,
  },
  toast: """
    "To Hattie, who painted the cake! We were asked for an exam, and we got it
    wrong in just the right order. May the sleeper never find out what was on the
    paper, and may we all do our best work with our eyes shut. Many happy
    returns!"

    Hattie lifts both nightcaps, and says that it had horses on a minute ago.

    That was the last case. Sleep well.
    """,
}

// Wrong orders on night 1, by their initials.
pub const obip = Performance {
  replay: """
      Old     desk  clock  blackboard  exam paper  examiner
      Odile   boat  moon   .           .           .
      Bram    drum  cake   .           .           .
      Ines    .     .      whale       boat        brass band
      Pim     cake  .      .           moon        .
      Result  cake  cake   whale       moon        brass band
    """,
  dream: """
    The sleeper sits down at a cake.
        Both elbows sink in as far as the jam.
    High on the wall, a cake counts off the minutes.
        Three slices remain.
    The questions are chalked on a whale.
        It dives, taking the algebra with it.
    The sleeper turns over a moon and begins.
        Outside, the sea goes out for good.
    Down the aisle comes a brass band, looking for cheats.
        It calls for silence, in B flat.
    With 2 cakes to blow out, the sleeper wakes 2 years older.
    """,
}

pub const iopb = Performance {
  replay: """
      Old     desk  clock  blackboard  exam paper  examiner
      Ines    .     .      whale       boat        brass band
      Odile   boat  moon   .           .           .
      Pim     moon  .      .           moon        .
      Bram    cake  cake   .           cake        .
      Result  cake  cake   whale       cake        brass band
    """,
  dream: """
    The sleeper sits down at a cake.
        Both elbows sink in as far as the jam.
    High on the wall, a cake counts off the minutes.
        Three slices remain.
    The questions are chalked on a whale.
        It dives, taking the algebra with it.
    The sleeper turns over a cake and begins.
        At last, a subject with some layers to it.
    Down the aisle comes a brass band, looking for cheats.
        It calls for silence, in B flat.
    With 3 cakes to blow out, the sleeper wakes 3 years older.
    """,
}

pub const biop = Performance {
  replay: """
      Old     desk  clock  blackboard  exam paper  examiner
      Bram    .     .      .           .           .
      Ines    .     .      whale       boat        brass band
      Odile   boat  moon   .           .           .
      Pim     moon  .      .           moon        .
      Result  moon  moon   whale       moon        brass band
    """,
  dream: """
    The sleeper sits down at a moon.
        The pencils keep drifting off.
    High on the wall, a moon counts off the minutes.
        There are two weeks to go.
    The questions are chalked on a whale.
        It dives, taking the algebra with it.
    The sleeper turns over a moon and begins.
        Outside, the sea goes out for good.
    Down the aisle comes a brass band, looking for cheats.
        It calls for silence, in B flat.
    There is no cake. The sleeper wakes with a feeling that someone forgot.
    """,
}

// This one makes the right dream.
pub const ibpo = Performance {
  replay: """
      Old     desk      clock  blackboard  exam paper  examiner
      Ines    .         .      whale       boat        brass band
      Bram    .         .      .           drum        .
      Pim     carousel  .      .           cake        .
      Odile   .         moon   .           .           .
      Result  carousel  moon   whale       cake        brass band
    """,
  dream: win_1.performance.dream,
}
