// The opening and the closing toast.
import ./crew { Painter, Person }

pub const premise = """
  The sleeper was due another dream about exams, yet the curtain rose on a carousel, a brass band
  and a gigantic cake. The night crew are throwing a party and want to toast whoever painted that
  cake, but they all worked half asleep and remember nothing.
  """

pub const rules = """
  Each painter came through once, one after another, and repainted every flat that they have a habit
  for. A painter gives a flat one coat at most, but later painters may paint over it. Find the order
  they came in, and you've found who painted the cake.
  """

pub fn roll_call(crew: [Painter]) -> Text {
  introductions = crew.map(painter => "{painter.title()}, who {quirk(painter.person)}")
  "On shift tonight: {introductions.join("; ")}."
}

table quirk(person: Person) -> Str {
  :bram    => "is always hungry"
  :cosmo   => "sleeps on the ladder"
  :dagmar  => "is on loan from a nightmare"
  :fergus  => "brought his own pillow"
  :greta   => "counts sheep out loud"
  :hattie  => "wears two nightcaps"
  :ines    => "grew up on a pier"
  :jasper  => "paints in mittens"
  :kester  => "only came about the boiler"
  :odile   => "would rather be at sea"
  :pim     => "only likes round things"
  :rufus   => "keeps dipping his brush in the cocoa"
  :tansy   => "snores in tune"
  :ursula  => "ought to be hibernating"
  :vesper  => "is followed about by moths"
  :wendell => "has a history with geese"
  :yusuf   => "usually does ceilings"
  :zinnia  => "yawns in three languages"
}

// Returns the paragraphs of the toast.
pub fn toast(painter: Painter) -> List<Text> {
  [
    "The stage manager climbs on a paint tin and raises a mug of cocoa.",
    """
      "To {painter.title()}, who painted the cake! We were asked for an exam, and we got it wrong in
      just the right order. May the sleeper never find out what was on the paper, and may we all do
      our best work with our eyes shut. Many happy returns!"
      """,
    "{painter.title()} {reply(painter.person)}.",
  ]
}

// Any guest may have a habit that makes cakes, but only four of the regulars do.
table reply(person: Person) -> Str {
  :bram    => "says it only looked like it needed icing, and asks if there's any left"
  :dagmar  => "apologizes, and says that it was meant to have teeth"
  :fergus  => "is woken to hear the news, and says five more minutes"
  :greta   => "says nine thousand and six, and thank you, and nine thousand and seven"
  :hattie  => "lifts both nightcaps, and says that it had horses on a minute ago"
  :jasper  => "joins in the applause, but nobody can hear it"
  :kester  => "says that it should hold for now, but the candles will want bleeding"
  :pim     => "blushes, and says that anything round is a cake if you love it enough"
  :rufus   => "says that would explain why it's chocolate"
  :ursula  => "asks them to save her a slice until April"
  :vesper  => "says that the moths insisted on the candles"
  :wendell => "says that the goose knows what it did"
  :yusuf   => "lies down on the floor, and says that it looks better from here"
  :zinnia  => "begins a speech, and the yawn goes twice round the room"
  else     => "takes a bow"
}
