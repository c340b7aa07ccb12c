import ./company
import ./crew { regulars }
import ./nights
import ./orders { all_orders }
import ./typing { spelled_out }

fn parsed(line: Str) -> Command? {
  parse(line, Evidence {
    crew: regulars([:cosmo, :hattie, :ines, :pim]),
    scenery: [:cake, :carousel, :brass_band, :boat, :brass_band],
    scrapes: [],
  })
}

expect split_words("-1, then é.2 - 3. -cake -?") == ["-1", "é", ".2", "3", "cake", "?"]

expect parsed(" \t") is none
expect parsed("LOOK") == :look
expect parsed("help") == :help
expect parsed(each("quit", "exit")) == :quit
expect parsed("hint") == :hint
expect parsed("?") == :help
expect parsed("q") == :quit
expect parsed(each("dance", "look out", "gâteau")) fails :unknown_command

expect parsed("Next") == :next
expect parsed(each("night 40", "NIGHT  040", "night -> 40", "Then night 40.")) == :night(40)
expect parsed("night 1") == :night(1) and parsed("night 365") == :night(365)

test "night takes one number from 1 to 365, and nothing else" {
  rest = each("", "0", "366", "2 3", "two", "2nd", "-3", ".3", "-+3", "1.5", "18446744073709551617")
  expect parsed("night {rest}") fails :unknown_night
}

test "a flat goes by its number or by either picture" {
  line = each("scrape 4", "s 4", "scrape flat 4", "Scrape the exam paper.", "s paper", "s boat")
  expect parsed(line) == :scrape(:exam_paper)
}

expect parsed(each("scrape", "scrape 0", "scrape 6", "scrape 1 2", "s whale")) fails :unknown_flat
expect parsed("scrape band") fails :several_flats(:brass_band)

table Mark | symbol: Str {
  space    | " "
  tab      | "\t"
  comma    | ","
  arrow    | ">"
  dash     | "-"
  point    | "."
}

fn punctuation(marks: [Mark]) -> Text { marks.map(mark => "{mark.symbol}").join("") }

test "only the mark that's directly before a number can stop it being a night or a flat" (
  before: List<Mark>,
  after: List<Mark>,
  flat: Flat,
  night: NightNumber,
) {
  last = each(Mark.all)
  gap = "{each("", " flat", "-the")}{punctuation(before)}{last.symbol}"
  scrape_line = "{each("scrape", "S")}{gap}{flat.number()}{punctuation(after)}"
  night_line = "night{gap}{night}{punctuation(after)}"
  if last is :dash | :point {
    expect parsed(scrape_line) fails :unknown_flat
    expect parsed(night_line) fails :unknown_night
  } else {
    expect parsed(scrape_line) == :scrape(flat)
    expect parsed(night_line) == :night(night)
  }

  // Before a picture, any mark is only punctuation.
  expect parsed("scrape{gap}{flat.old_picture.noun}{punctuation(after)}") == :scrape(flat)
}

test "an order is names or initials" {
  line = each(
    "order Pim Ines Hattie Cosmo",
    "Pim, then Ines, Hattie and Cosmo.",
    "p -> i -> h -> c",
    "PIHC",
  )
  expect parsed(line) == :answer(regulars([:pim, :ines, :hattie, :cosmo]))
}

expect parsed("pim ines hatty cosmo") fails :unknown_painter
expect parsed("pim ines odile cosmo") fails :not_on_shift(:odile)
expect parsed("pim ines pim cosmo") fails :named_twice(:pim)
expect parsed("pim ines") fails :left_out([:cosmo, :hattie])
expect parsed("order") fails :left_out([:cosmo, :hattie, :ines, :pim])

// Many short words can be spelled with the painters' initials.
test "one ordinary word makes a line no order, whatever the rest spell" (runs: List<List<Person>>) {
  words = runs.map(run => run.map(person => person.name.first_bytes(1)).join(""))
  at = each(0..=words.size)
  sentence = (words[..at] + ["maybe"] + words[at..]).join(" ")

  expect parsed(sentence) fails :unknown_command
  expect parsed("{each("order", "Pim", "Tansy")} {sentence}") fails :unknown_painter
}

test "every painter has their own initial" {
  person = each(Person.all)
  expect people_in(person.name.first_bytes(1), company.everyone) == [person]
}

// So any order of any crew can be typed as initials, however they're spaced.
test "no initial is a command, and no run of initials is a name or a word with another meaning" {
  commands: List<Text> =
    "look l hint help ? quit q exit scrape s order next night".words().map(word => "{word}")
  word = each(commands + fillers + Person.all.map(person => "{person.name}"))
  expect word.bytes.any(letter => Person.all.all(person => person.name[0] != letter))
}

test "a guest is named like anyone else, and comes with tonight's habits" {
  crew = regulars([:bram, :pim]) + [company.greta]
  evidence = Evidence { crew, scenery: stage.scenery(crew), scrapes: [] }
  expect parse(each("Greta Bram Pim", "gbp"), evidence) == :answer([crew[2], crew[0], crew[1]])
  expect parse("bram pim yusuf", evidence) fails :not_on_shift(:yusuf)
}

// Initials stand only for tonight's crew.
expect parsed(each("ob", "o", "ipbo")) fails :unknown_command
expect parsed(each("order ob", "pim o")) fails :unknown_painter
expect parsed("hi") fails :left_out([:cosmo, :pim])

test "an answer is accepted just when it has the whole crew" {
  names: List<Painter> = regulars([:cosmo, :hattie, :ines, :pim, :odile])
  order: Order = [each(names), each(names), each(names), each(names)]
  line = spelled_out(order)
  if names[..4].all(painter => order.has(painter)) {
    expect parsed(line) == :answer(order)
  } else {
    expect parsed(line) fails :not_on_shift(_) | :named_twice(_)
  }
}

// A run of initials could spell a command or a word that's skipped.
// slow/every_order.py does this for the whole year.
test "every order of the first twelve nights can be typed as initials" {
  crew = each(nights.first_twelve).order
  evidence = Evidence { crew, scenery: stage.scenery(crew), scrapes: [] }
  for order in all_orders(crew) {
    initials = order.map(painter => painter.title().first_bytes(1))
    expect parse(initials.join(""), evidence) == :answer(order)
    expect parse(initials.join(" "), evidence) == :answer(order)
  }
}
