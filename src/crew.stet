// The night crew, what they paint, and their habits.

pub table Picture | noun: Str    | with_article: Str {
  desk            | "desk"       | "a desk"
  clock           | "clock"      | "a clock"
  blackboard      | "blackboard" | "a blackboard"
  exam_paper      | "exam paper" | "an exam paper"
  examiner        | "examiner"   | "an examiner"
  moon            | "moon"       | "a moon"
  boat            | "boat"       | "a boat"
  drum            | "drum"       | "a drum"
  whale           | "whale"      | "a whale"
  goose           | "goose"      | "a goose"
  carousel        | "carousel"   | "a carousel"
  brass_band      | "brass band" | "a brass band"
  cake            | "cake"       | "a cake"
}

// The painters are in alphabetical order, and no two share an initial.
pub table Painter | title: Str {
  bram            | "Bram"
  cosmo           | "Cosmo"
  hattie          | "Hattie"
  ines            | "Ines"
  odile           | "Odile"
  pim             | "Pim"
  tansy           | "Tansy"
  wendell         | "Wendell"
}

// What the painter turns the picture into, or none if they walk past it.
pub table habit(painter: Painter, picture: Picture) -> Picture? {
  :bram    | :moon       => :cake
  :bram    | :boat       => :drum
  :cosmo   | :clock      => :carousel
  :cosmo   | :drum       => :moon
  :cosmo   | :whale      => :brass_band
  :hattie  | :desk       => :drum
  :hattie  | :examiner   => :whale
  :hattie  | :carousel   => :cake
  :ines    | :blackboard => :whale
  :ines    | :exam_paper => :boat
  :ines    | :examiner   => :brass_band
  :odile   | :desk       => :boat
  :odile   | :clock      => :moon
  :pim     | :desk       => :carousel
  :pim     | :boat       => :moon
  :pim     | :drum       => :cake
  :tansy   | :drum       => :brass_band
  :tansy   | :whale      => :boat
  :tansy   | :carousel   => :goose
  :wendell | :clock      => :drum
  :wendell | :boat       => :carousel
  :wendell | :goose      => :cake
  _        | _           => none
}

// A new coat always changes the picture, so a scrape never shows the same one again.
claim every painter: Painter, picture: Picture { habit(painter, picture) != picture }
