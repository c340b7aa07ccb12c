// The night crew, what they paint, and their habits.

pub table Picture | noun: Str    | with_article: Str {
  desk            | "desk"       | "a desk"
  clock           | "clock"      | "a clock"
  blackboard      | "blackboard" | "a blackboard"
  exam_paper      | "exam paper" | "an exam paper"
  examiner        | "examiner"   | "an examiner"
  moon            | "moon"       | "a moon"
  boat            | "boat"       | "a boat"
  drum            | "drum"       | "a drum"
  whale           | "whale"      | "a whale"
  goose           | "goose"      | "a goose"
  carousel        | "carousel"   | "a carousel"
  brass_band      | "brass band" | "a brass band"
  cake            | "cake"       | "a cake"
}

// Everyone who's ever on shift: the eight regulars, and the guests. They're in alphabetical order,
// and no two share an initial. Nobody's initial is a command, and no run of them spells a word that
// the game reads in another way.
pub table Person | title: Str | is_guest: Bool {
  bram           | "Bram"     | false
  cosmo          | "Cosmo"    | false
  dagmar         | "Dagmar"   | true
  fergus         | "Fergus"   | true
  greta          | "Greta"    | true
  hattie         | "Hattie"   | false
  ines           | "Ines"     | false
  jasper         | "Jasper"   | true
  kester         | "Kester"   | true
  odile          | "Odile"    | false
  pim            | "Pim"      | false
  rufus          | "Rufus"    | true
  tansy          | "Tansy"    | false
  ursula         | "Ursula"   | true
  vesper         | "Vesper"   | true
  wendell        | "Wendell"  | false
  yusuf          | "Yusuf"    | true
  zinnia         | "Zinnia"   | true
}

// Nobody ever paints one of the exam's pictures.
pub const paintable: List<Picture> = [
  :moon,
  :boat,
  :drum,
  :whale,
  :goose,
  :carousel,
  :brass_band,
  :cake,
]

pub data Habit { from: Picture, to: Picture } where from != to and paintable.has(to)

pub data GuestHabits { first: Habit, second: Habit, third: Habit? = none }
  where first.from != second.from and third?.from != first.from and third?.from != second.from

// A person, as they are on one night. Only a guest brings habits for the night.
pub data Painter { person: Person, guest_habits: GuestHabits? = none }
  where person.is_guest == (guest_habits is not none)

pub fn Painter.title(self) -> Str { @person.title }

pub fn regulars(names: [Person]) -> List<Painter> { names.map(person => Painter { person }) }

pub fn people(painters: [Painter]) -> List<Person> { painters.map(painter => painter.person) }

// What the painter turns the picture into, or none if they walk past it.
pub fn habit(painter: Painter, picture: Picture) -> Picture? {
  habits = painter.guest_habits else return regular_habit(painter.person, picture)
  if habits.first.from == picture { return habits.first.to }
  if habits.second.from == picture { return habits.second.to }
  if habits.third is some(third) and third.from == picture { third.to } else { none }
}

table regular_habit(person: Person, picture: Picture) -> Picture? {
  :bram    | :moon       => :cake
  :bram    | :boat       => :drum
  :cosmo   | :clock      => :carousel
  :cosmo   | :drum       => :moon
  :cosmo   | :whale      => :brass_band
  :hattie  | :desk       => :drum
  :hattie  | :examiner   => :whale
  :hattie  | :carousel   => :cake
  :ines    | :blackboard => :whale
  :ines    | :exam_paper => :boat
  :ines    | :examiner   => :brass_band
  :odile   | :desk       => :boat
  :odile   | :clock      => :moon
  :pim     | :desk       => :carousel
  :pim     | :boat       => :moon
  :pim     | :drum       => :cake
  :tansy   | :drum       => :brass_band
  :tansy   | :whale      => :boat
  :tansy   | :carousel   => :goose
  :wendell | :clock      => :drum
  :wendell | :boat       => :carousel
  :wendell | :goose      => :cake
  _        | _           => none
}

// A new coat always changes the picture, so a scrape never shows the same one again.
claim every painter: Painter, picture: Picture { habit(painter, picture) != picture }

// The eight have the same habits on every night.
claim every a: Painter, b: Painter, picture: Picture {
  if a.person == b.person and not a.person.is_guest { habit(a, picture) == habit(b, picture) }
}

// Everyone has two or three habits.
claim every painter: Painter {
  2 <= Picture.all.count(picture => habit(painter, picture) is not none) <= 3
}
