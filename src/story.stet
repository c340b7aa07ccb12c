// The opening and the closing toast.
import ./crew { Painter }

pub const premise = """
  The sleeper was due another dream about exams, yet the curtain rose on a carousel, a brass band
  and a gigantic cake. The night crew are throwing a party and want to toast whoever painted that
  cake, but they all worked half asleep and remember nothing.
  """

pub const rules = """
  Each painter came through once, one after another, and repainted every flat that they have a habit
  for. A flat can be painted over many times. Find the order they came in, and you've found who
  painted the cake.
  """

pub fn roll_call(crew: [Painter]) -> Text {
  introductions = crew.map(painter => "{painter.title}, who {quirk(painter)}")
  "On shift tonight: {introductions.join("; ")}."
}

table quirk(painter: Painter) -> Str {
  :bram    => "is always hungry"
  :cosmo   => "sleeps on the ladder"
  :hattie  => "wears two nightcaps"
  :ines    => "grew up on a pier"
  :odile   => "would rather be at sea"
  :pim     => "only likes round things"
  :tansy   => "snores in tune"
  :wendell => "has a history with geese"
}

// Returns the paragraphs of the toast.
pub fn toast(painter: Painter) -> List<Text> {
  [
    "The stage manager climbs on a paint tin and raises a mug of cocoa.",
    """
      "To {painter.title}, who painted the cake! We were asked for an exam, and we got it wrong in
      just the right order. May the sleeper never find out what was on the paper, and may we all do
      our best work with our eyes shut. Many happy returns!"
      """,
    "{painter.title} {reply(painter)}.",
  ]
}

// Only four of the crew have a habit that makes cakes.
table reply(painter: Painter) -> Str {
  :bram    => "says it only looked like it needed icing, and asks if there's any left"
  :hattie  => "lifts both nightcaps, and says that it had horses on a minute ago"
  :pim     => "blushes, and says that anything round is a cake if you love it enough"
  :wendell => "says that the goose knows what it did"
  else     => "takes a bow"
}
