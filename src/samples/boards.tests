// What a sitting should show of a night: its opening, `help`, `look` and a scrape's report. The
// words are the owner's, and nothing here comes from the game's code.
import /src/reader { labeled, laid_out, with_article }

// A row of pictures is written with a bar between flats, as in "? | ? | ? | moon | ?".
pub data SampleNight { number: Int, names: Text, roll_call: Text, habits: Text, new_scenery: Text }

const premise = """
  The sleeper was due another dream about exams, yet the curtain rose on a
  carousel, a brass band and a gigantic cake. The night crew are throwing a
  party and want to toast whoever painted that cake, but they all worked half
  asleep and remember nothing.
  """

const rules = """
  Each painter came through once, one after another, and repainted every flat
  that they have a habit for. A painter gives a flat one coat at most, but later
  painters may paint over it. Find the order they came in, and you've found who
  painted the cake.
  """

pub fn SampleNight.opening(self, scrapes: Int) -> Text {
  "{@introduction(scrapes)}\n\n{@instructions()}"
}

pub fn SampleNight.raised_opening(self, asked: Int, scrapes: Int) -> Text {
  """
    {@introduction(scrapes)}

    You asked for {asked}, but this night may need {scrapes}.

    {@instructions()}
    """
}

pub fn SampleNight.help(self) -> Text { "{rules}\n\n{@instructions()}" }

pub fn SampleNight.board(self, beneath: Str, left: Int) -> Text {
  """
    {@habits}

    Scenery
    {@scenery(beneath)}

    {count_line(left)}
    """
}

pub fn SampleNight.scraped(self, flat: Int, beneath: Str, left: Int) -> Text {
  top = cells(@new_scenery)[flat - 1]
  found = with_article(cells(beneath)[flat - 1])
  """
    You scrape a corner of the {top} on flat {flat}, and find {found}.

    {@scenery(beneath)}

    {count_line(left)}
    """
}

fn SampleNight.introduction(self, scrapes: Int) -> Text {
  """
    WHO PAINTED THE CAKE
    Night {@number} of 365

    {premise}

    {@roll_call}

    {rules}

    {@board(beneath: "? | ? | ? | ? | ?", left: scrapes)}
    """
}

fn SampleNight.instructions(self) -> Text {
  """
    Type a line:
      scrape 2    to see what's just beneath the top coat of flat 2
      {@names}
                  to name an order, first to last (initials will do)
      look        to see the habits and the scenery again
      next        to go on to the next night
      night 40    to go to any night, from 1 to 365
      hint, help, quit
    """
}

fn SampleNight.scenery(self, beneath: Str) -> Text {
  laid_out([
    ["Flat", "1", "2", "3", "4", "5"],
    ["Old", "desk", "clock", "blackboard", "exam paper", "examiner"],
    labeled("Beneath", cells(beneath)),
    labeled("New", cells(@new_scenery)),
  ])
}

fn cells(row: Str) -> List<Text> { row.split_text(" | ").map(cell => "{cell}") }

fn count_line(left: Int) -> Text {
  if left == 1 { "You have 1 scrape left." } else { "You have {left} scrapes left." }
}

pub const night_1 = SampleNight {
  number: 1,
  names: "Bram Ines Odile Pim",
  roll_call: """
    On shift tonight: Bram, who is always hungry; Ines, who grew up on a pier;
    Odile, who would rather be at sea; Pim, who only likes round things.
    """,
  habits: """
    Habits (who turns what into what)
      Bram   moon > cake         boat > drum
      Ines   blackboard > whale  exam paper > boat  examiner > brass band
      Odile  desk > boat         clock > moon
      Pim    desk > carousel     boat > moon        drum > cake
    """,
  new_scenery: "carousel | moon | whale | cake | brass band",
}

pub const night_2 = SampleNight {
  number: 2,
  names: "Cosmo Hattie Ines Pim",
  roll_call: """
    On shift tonight: Cosmo, who sleeps on the ladder; Hattie, who wears two
    nightcaps; Ines, who grew up on a pier; Pim, who only likes round things.
    """,
  habits: """
    Habits (who turns what into what)
      Cosmo   clock > carousel    drum > moon        whale > brass band
      Hattie  desk > drum         examiner > whale   carousel > cake
      Ines    blackboard > whale  exam paper > boat  examiner > brass band
      Pim     desk > carousel     boat > moon        drum > cake
    """,
  new_scenery: "cake | carousel | whale | boat | brass band",
}

pub const night_3 = SampleNight {
  number: 3,
  names: "Cosmo Hattie Ines Pim",
  roll_call: """
    On shift tonight: Cosmo, who sleeps on the ladder; Hattie, who wears two
    nightcaps; Ines, who grew up on a pier; Pim, who only likes round things.
    """,
  habits: """
    Habits (who turns what into what)
      Cosmo   clock > carousel    drum > moon        whale > brass band
      Hattie  desk > drum         examiner > whale   carousel > cake
      Ines    blackboard > whale  exam paper > boat  examiner > brass band
      Pim     desk > carousel     boat > moon        drum > cake
    """,
  new_scenery: "cake | carousel | brass band | boat | brass band",
}

pub const night_4 = SampleNight {
  number: 4,
  names: "Bram Cosmo Ines Odile Pim",
  roll_call: """
    On shift tonight: Bram, who is always hungry; Cosmo, who sleeps on the ladder;
    Ines, who grew up on a pier; Odile, who would rather be at sea; Pim, who only
    likes round things.
    """,
  habits: """
    Habits (who turns what into what)
      Bram   moon > cake         boat > drum
      Cosmo  clock > carousel    drum > moon        whale > brass band
      Ines   blackboard > whale  exam paper > boat  examiner > brass band
      Odile  desk > boat         clock > moon
      Pim    desk > carousel     boat > moon        drum > cake
    """,
  new_scenery: "cake | carousel | whale | boat | brass band",
}

pub const night_12 = SampleNight {
  number: 12,
  names: "Cosmo Hattie Ines Pim Tansy Wendell",
  roll_call: """
    On shift tonight: Cosmo, who sleeps on the ladder; Hattie, who wears two
    nightcaps; Ines, who grew up on a pier; Pim, who only likes round things;
    Tansy, who snores in tune; Wendell, who has a history with geese.
    """,
  habits: """
    Habits (who turns what into what)
      Cosmo    clock > carousel    drum > moon        whale > brass band
      Hattie   desk > drum         examiner > whale   carousel > cake
      Ines     blackboard > whale  exam paper > boat  examiner > brass band
      Pim      desk > carousel     boat > moon        drum > cake
      Tansy    drum > brass band   whale > boat       carousel > goose
      Wendell  clock > drum        boat > carousel    goose > cake
    """,
  new_scenery: "cake | moon | brass band | carousel | brass band",
}

pub const night_13 = SampleNight {
  number: 13,
  names: "Fergus Greta Jasper Pim Tansy",
  roll_call: """
    On shift tonight: Fergus, who brought his own pillow; Greta, who counts sheep
    out loud; Jasper, who paints in mittens; Pim, who only likes round things;
    Tansy, who snores in tune.
    """,
  habits: """
    Habits (who turns what into what)
      Fergus  clock > boat             exam paper > cake  examiner > cake
      Greta   blackboard > brass band  examiner > drum
      Jasper  exam paper > drum        goose > carousel
      Pim     desk > carousel          boat > moon        drum > cake
      Tansy   drum > brass band        whale > boat       carousel > goose
    """,
  new_scenery: "carousel | boat | brass band | drum | cake",
}

pub const night_14 = SampleNight {
  number: 14,
  names: "Fergus Greta Ines Pim Wendell",
  roll_call: """
    On shift tonight: Fergus, who brought his own pillow; Greta, who counts sheep
    out loud; Ines, who grew up on a pier; Pim, who only likes round things;
    Wendell, who has a history with geese.
    """,
  habits: """
    Habits (who turns what into what)
      Fergus   desk > boat         clock > goose
      Greta    blackboard > boat   whale > boat       goose > drum
      Ines     blackboard > whale  exam paper > boat  examiner > brass band
      Pim      desk > carousel     boat > moon        drum > cake
      Wendell  clock > drum        boat > carousel    goose > cake
    """,
  new_scenery: "carousel | cake | carousel | moon | brass band",
}

pub const night_16 = SampleNight {
  number: 16,
  names: "Bram Ines Pim Vesper Yusuf",
  roll_call: """
    On shift tonight: Bram, who is always hungry; Ines, who grew up on a pier;
    Pim, who only likes round things; Vesper, who is followed about by moths;
    Yusuf, who usually does ceilings.
    """,
  habits: """
    Habits (who turns what into what)
      Bram    moon > cake         boat > drum
      Ines    blackboard > whale  exam paper > boat  examiner > brass band
      Pim     desk > carousel     boat > moon        drum > cake
      Vesper  clock > brass band  brass band > boat
      Yusuf   exam paper > goose  boat > goose       drum > boat
    """,
  new_scenery: "carousel | brass band | whale | goose | cake",
}

pub const night_101 = SampleNight {
  number: 101,
  names: "Fergus Jasper Pim Wendell Yusuf Zinnia",
  roll_call: """
    On shift tonight: Fergus, who brought his own pillow; Jasper, who paints in
    mittens; Pim, who only likes round things; Wendell, who has a history with
    geese; Yusuf, who usually does ceilings; Zinnia, who yawns in three languages.
    """,
  habits: """
    Habits (who turns what into what)
      Fergus   blackboard > carousel  exam paper > boat      goose > brass band
      Jasper   clock > goose          carousel > goose
      Pim      desk > carousel        boat > moon            drum > cake
      Wendell  clock > drum           boat > carousel        goose > cake
      Yusuf    goose > drum           carousel > brass band
      Zinnia   desk > brass band      examiner > goose
    """,
  new_scenery: "brass band | brass band | brass band | carousel | cake",
}

pub const night_200 = SampleNight {
  number: 200,
  names: "Fergus Greta Ines Pim Wendell Yusuf",
  roll_call: """
    On shift tonight: Fergus, who brought his own pillow; Greta, who counts sheep
    out loud; Ines, who grew up on a pier; Pim, who only likes round things;
    Wendell, who has a history with geese; Yusuf, who usually does ceilings.
    """,
  habits: """
    Habits (who turns what into what)
      Fergus   blackboard > boat        whale > cake
      Greta    drum > whale             goose > carousel   carousel > drum
      Ines     blackboard > whale       exam paper > boat  examiner > brass band
      Pim      desk > carousel          boat > moon        drum > cake
      Wendell  clock > drum             boat > carousel    goose > cake
      Yusuf    exam paper > brass band  moon > brass band  goose > carousel
    """,
  new_scenery: "carousel | cake | brass band | brass band | brass band",
}

pub const night_340 = SampleNight {
  number: 340,
  names: "Dagmar Hattie Ines Jasper Kester Pim Zinnia",
  roll_call: """
    On shift tonight: Dagmar, who is on loan from a nightmare; Hattie, who wears
    two nightcaps; Ines, who grew up on a pier; Jasper, who paints in mittens;
    Kester, who only came about the boiler; Pim, who only likes round things;
    Zinnia, who yawns in three languages.
    """,
  habits: """
    Habits (who turns what into what)
      Dagmar  boat > carousel     drum > carousel
      Hattie  desk > drum         examiner > whale     carousel > cake
      Ines    blackboard > whale  exam paper > boat    examiner > brass band
      Jasper  exam paper > cake   moon > carousel
      Kester  boat > brass band   carousel > goose
      Pim     desk > carousel     boat > moon          drum > cake
      Zinnia  clock > boat        examiner > carousel  drum > moon
    """,
  new_scenery: "cake | carousel | whale | goose | brass band",
}

pub const night_341 = SampleNight {
  number: 341,
  names: "Fergus Greta Ines Kester Pim Ursula Wendell",
  roll_call: """
    On shift tonight: Fergus, who brought his own pillow; Greta, who counts sheep
    out loud; Ines, who grew up on a pier; Kester, who only came about the boiler;
    Pim, who only likes round things; Ursula, who ought to be hibernating;
    Wendell, who has a history with geese.
    """,
  habits: """
    Habits (who turns what into what)
      Fergus   exam paper > brass band  carousel > moon
      Greta    blackboard > drum        whale > boat
      Ines     blackboard > whale       exam paper > boat  examiner > brass band
      Kester   moon > carousel          drum > goose
      Pim      desk > carousel          boat > moon        drum > cake
      Ursula   clock > cake             boat > cake
      Wendell  clock > drum             boat > carousel    goose > cake
    """,
  new_scenery: "carousel | drum | cake | carousel | brass band",
}

pub const night_365 = SampleNight {
  number: 365,
  names: "Fergus Hattie Ines Kester Ursula Vesper Wendell",
  roll_call: """
    On shift tonight: Fergus, who brought his own pillow; Hattie, who wears two
    nightcaps; Ines, who grew up on a pier; Kester, who only came about the
    boiler; Ursula, who ought to be hibernating; Vesper, who is followed about by
    moths; Wendell, who has a history with geese.
    """,
  habits: """
    Habits (who turns what into what)
      Fergus   blackboard > carousel  exam paper > boat
      Hattie   desk > drum            examiner > whale   carousel > cake
      Ines     blackboard > whale     exam paper > boat  examiner > brass band
      Kester   boat > drum            drum > boat        goose > carousel
      Ursula   boat > brass band      goose > moon
      Vesper   carousel > goose       brass band > drum
      Wendell  clock > drum           boat > carousel    goose > cake
    """,
  new_scenery: "brass band | brass band | cake | carousel | brass band",
}
