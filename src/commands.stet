// Reads a line that the player typed.
import ./crew { Painter, Picture }
import ./mystery { Evidence }
import ./orders { Order, has_no_repeats, is_order_of }
import ./stage { Flat }

pub type Command = scrape(Flat) | answer(Order) | look | hint | help | quit

pub type Mistake =
  | unknown_command
  | unknown_flat
  | several_flats(Picture)
  | unknown_painter
  | not_on_shift(Painter)
  | named_twice(Painter)
  | left_out(List<Painter>)

const separators = ascii_set(" \t,.>-")
const fillers: List<Text> = ["and", "flat", "the", "then"]

// Returns none if the line has no words that matter.
pub fn parse(line: Str, evidence: Evidence) -> Command? {
  // Only an order of the whole crew is ever played out and judged.
  claim if succeeds and has_no_repeats(evidence.crew) and result is some(:answer(order)) {
    is_order_of(order, evidence.crew)
  }

  lower = line.lower_ascii()
  words = lower.split_in(separators).filter(word => not word.is_empty() and not fillers.has(word))
  match words {
    [] => none
    ["look" | "l"] => :look
    ["hint"] => :hint
    ["help" | "?"] => :help
    ["quit" | "q" | "exit"] => :quit
    ["scrape" | "s", ..] => :scrape(parse_flat(words[1..].join(" "), evidence))
    ["order", ..] => :answer(parse_order(words[1..], evidence.crew))
    [first, ..] => {
      // Words like "hi" and "who" can be runs of initials too, so one run doesn't make an order.
      is_order =
        Painter.from_name(first) is not none or painters_named(words, evidence.crew) is not none
      if not is_order { fail Mistake.unknown_command }
      :answer(parse_order(words, evidence.crew))
    }
  }
}

// A flat goes by its number, by its old picture, or by a new picture that no other flat shows.
fn parse_flat(name: Str, evidence: Evidence) -> Flat {
  for flat in Flat.all {
    if name == "{flat.number()}" or is_called(flat.old_picture, name) { return flat }
  }

  match Flat.all.filter(flat => is_called(evidence.scenery[Int(flat)], name)) {
    [] => fail Mistake.unknown_flat
    [flat] => flat
    [flat, ..] => fail Mistake.several_flats(evidence.scenery[Int(flat)])
  }
}

// The last word of a name is enough, as in "band".
fn is_called(picture: Picture, name: Str) -> Bool {
  picture.noun == name or picture.noun.ends_with(" {name}")
}

fn parse_order(words: [Str], crew: [Painter]) -> Order {
  claim if succeeds and has_no_repeats(crew) { is_order_of(result, crew) }

  // An order of the whole crew is never refused, and is kept in the order that it was typed.
  claim if has_no_repeats(crew) and painters_named(words, crew) is some(named) {
    if is_order_of(named, crew) { succeeds and result == named }
  }

  // No painter is complained about unless every word stands for painters.
  claim (fails :unknown_painter) == words.any(word => painters_in(word, crew) is none)

  order = painters_named(words, crew) else fail Mistake.unknown_painter
  check_whole_crew(order, crew)
  order
}

fn check_whole_crew(named: [Painter], crew: [Painter]) {
  claim if has_no_repeats(crew) { succeeds == is_order_of(named, crew) }
  claim if fails :not_on_shift(painter) { named.has(painter) and not crew.has(painter) }
  claim if fails :named_twice(painter) { named.count(other => other == painter) > 1 }
  claim if fails :left_out(painters) { painters == crew.filter(painter => not named.has(painter)) }

  for turn, painter in named {
    if not crew.has(painter) { fail Mistake.not_on_shift(painter) }
    if named[..turn].has(painter) { fail Mistake.named_twice(painter) }
  }

  // Nobody is named twice, so if as many are named as came, that's all of them.
  proof pigeonhole(named, painter => painter, crew)

  missing = crew.filter(painter => not named.has(painter))
  if not missing.is_empty() { fail Mistake.left_out(missing) }

  // The whole crew is named, so the order is no shorter.
  prove if has_no_repeats(crew) { named.size == crew.size } by {
    pigeonhole(crew, painter => painter, named)
  }
}

// Returns none unless every word stands for painters.
fn painters_named(words: [Str], crew: [Painter]) -> List<Painter>? {
  var named = List<Painter>()
  for word in words { named.append(try painters_in(word, crew)) }
  named
}

// A word is one painter's name, or a run of the crew's initials.
fn painters_in(word: Str, crew: [Painter]) -> List<Painter>? {
  if Painter.from_name(word) is some(painter) { return [painter] }

  var painters = List<Painter>()
  for initial in word.bytes {
    painters.push(try crew.first_where(painter => painter.name[0] == initial))
  }

  painters
}
