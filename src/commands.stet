// Reads a line that the player typed.
import ./crew { Painter, Person, Picture, people }
import ./mystery { Evidence }
import ./nights { NightNumber }
import ./orders { Order, has_no_namesakes, has_no_repeats, is_order_of }
import ./stage { Flat }

pub type Command =
  | scrape(Flat)
  | answer(Order)
  | look
  | hint
  | help
  | night(NightNumber)
  | next
  | quit

pub type Mistake =
  | unknown_command
  | unknown_night
  | unknown_flat
  | several_flats(Picture)
  | unknown_painter
  | not_on_shift(Person)
  | named_twice(Person)
  | left_out(List<Person>)

const separators = ascii_set(" \t,.>-")
const fillers: List<Text> = ["and", "flat", "the", "then"]

// Returns none if the line has no words that matter.
pub fn parse(line: Str, evidence: Evidence) -> Command? {
  // Only an order of the whole crew is ever played out and judged.
  claim if succeeds and has_no_namesakes(evidence.crew) and result is some(:answer(order)) {
    is_order_of(order, evidence.crew)
  }

  lower = line.lower_ascii()
  words = split_words(lower)
  match words {
    [] => none
    ["look" | "l"] => :look
    ["hint"] => :hint
    ["help" | "?"] => :help
    ["next"] => :next
    ["night", ..] => :night(parse_night(words[1..]))
    ["quit" | "q" | "exit"] => :quit
    ["scrape" | "s", ..] => :scrape(parse_flat(words[1..].join(" "), evidence))
    ["order", ..] => :answer(parse_order(words[1..], evidence.crew))
    [first, ..] => {
      // Words like "hi" and "who" can be runs of initials too, so one run doesn't make an order.
      is_order =
        Person.from_name(first) is not none or people_named(words, evidence.crew) is not none
      if not is_order { fail Mistake.unknown_command }
      :answer(parse_order(words, evidence.crew))
    }
  }
}

// Drops the punctuation and the fillers. A dash or a point directly before a number is part of that
// word, so -3 and .3 name neither a night nor a flat.
fn split_words(line: Str) -> List<Str> {
  var words = List<Str>(), end = 0
  loop {
    start = line.bytes.skip(end, separators)
    if start == line.size { return words }
    end = if line.bytes[start..].find_in(separators) is some(size) {
      start + size
    } else {
      line.size
    }

    word = line[start..end]
    if start > 0 and line[start - 1] is '-' | '.' and word.to_int() is not none {
      words.push(line[start - 1..end])
    } else if not fillers.has(word) {
      words.push(word)
    }
  }
}

fn parse_night(words: [Str]) -> NightNumber {
  [word] = words else fail Mistake.unknown_night
  number = word.to_int() else fail Mistake.unknown_night
  NightNumber.of(number) else fail Mistake.unknown_night
}

// A flat goes by its number, by its old picture, or by a new picture that no other flat shows.
fn parse_flat(name: Str, evidence: Evidence) -> Flat {
  for flat in Flat.all {
    if name == "{flat.number()}" or is_called(flat.old_picture, name) { return flat }
  }

  match Flat.all.filter(flat => is_called(evidence.scenery[Int(flat)], name)) {
    [] => fail Mistake.unknown_flat
    [flat] => flat
    [flat, ..] => fail Mistake.several_flats(evidence.scenery[Int(flat)])
  }
}

// The last word of a name is enough, as in "band".
fn is_called(picture: Picture, name: Str) -> Bool {
  picture.noun == name or picture.noun.ends_with(" {name}")
}

fn parse_order(words: [Str], crew: [Painter]) -> Order {
  claim if succeeds and has_no_namesakes(crew) { is_order_of(result, crew) }

  // An order of the whole crew is never refused, and is kept in the order that it was typed.
  claim if has_no_namesakes(crew) and people_named(words, crew) is some(named) {
    if is_order_of(named, people(crew)) { succeeds and people(result) == named }
  }

  // No painter is complained about unless every word stands for painters.
  claim (fails :unknown_painter) == words.any(word => people_in(word, crew) is none)

  named = people_named(words, crew) else fail Mistake.unknown_painter
  on_shift = people(crew)
  check_whole_crew(named, on_shift)
  named.map(person => crew[on_shift.find(person) else panic("they're all on shift")])
}

fn check_whole_crew(named: [Person], crew: [Person]) {
  claim if has_no_repeats(crew) { succeeds == is_order_of(named, crew) }
  claim if fails :not_on_shift(person) { named.has(person) and not crew.has(person) }
  claim if fails :named_twice(person) { named.count(other => other == person) > 1 }
  claim if fails :left_out(others) { others == crew.filter(person => not named.has(person)) }

  for turn, person in named {
    if not crew.has(person) { fail Mistake.not_on_shift(person) }
    if named[..turn].has(person) { fail Mistake.named_twice(person) }
  }

  // Nobody is named twice, so if as many are named as came, that's all of them.
  proof pigeonhole(named, person => person, crew)

  missing = crew.filter(person => not named.has(person))
  if not missing.is_empty() { fail Mistake.left_out(missing) }

  // The whole crew is named, so the order is no shorter.
  prove if has_no_repeats(crew) { named.size == crew.size } by {
    pigeonhole(crew, person => person, named)
  }
}

// Returns none unless every word stands for painters.
fn people_named(words: [Str], crew: [Painter]) -> List<Person>? {
  var named = List<Person>()
  for word in words { named.append(try people_in(word, crew)) }
  named
}

// A word is one painter's name, or a run of the crew's initials.
fn people_in(word: Str, crew: [Painter]) -> List<Person>? {
  if Person.from_name(word) is some(person) { return [person] }

  var named = List<Person>()
  for initial in word.bytes {
    named.push((try crew.first_where(painter => painter.person.name[0] == initial)).person)
  }

  named
}
