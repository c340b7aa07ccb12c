// One night's case: the true order, and what the player has learned of it.
import ./crew { Painter, Person, Picture }
import ./deduction { are_enough, best_scrape, can_settle, can_settle_after, leaves_enough, narrow }
import ./orders { Order, all_orders, has_no_namesakes, has_no_repeats, is_order_of }
import ./stage { Flat, paint, scenery }

// `beneath` is none if the flat has only ever had one coat.
pub data Scrape { flat: Flat, beneath: Picture? }

// All that the player has seen, apart from the old scenery, which never varies. The crew comes with
// tonight's habits.
pub data Evidence { crew: List<Painter>, scenery: List<Picture>, scrapes: List<Scrape> }

spec fn fits(order: [Painter], evidence: Evidence) -> Bool {
  scenery(order) == evidence.scenery
    and every seen in evidence.scrapes { paint(seen.flat, order).beneath == seen.beneath }
}

// Whether a player who had seen this evidence would have to allow for this order.
pub spec fn is_possible(order: [Painter], evidence: Evidence) -> Bool {
  is_order_of(order, evidence.crew) and fits(order, evidence)
}

pub type Mystery {
  answer: Order,
  pub readonly evidence: Evidence,
  pub readonly scrapes_left: Size,
  suspects: List<Order>,
}
  // The crew that's shown is the painters who came, and its order gives nothing away.
  claim every painter: Painter { @evidence.crew.has(painter) == @answer.has(painter) }
  claim is_alphabetical(@evidence.crew)

  // Nothing that the player has seen is a lie.
  claim is_possible(@answer, @evidence)

  // The suspects are just the orders of that crew that fit, once each.
  claim @suspects.has(@answer) and every order in @suspects { is_possible(order, @evidence) }
  claim every order: Order {
    if is_possible(order, @evidence) { @suspects.has(order) }
  }
  claim has_no_repeats(@suspects)

  // The scrapes that are left can tell them all apart.
  claim are_enough(@scrapes_left, @suspects)

// The true order, for other modules' claims. Their code can't read it.
pub spec fn Mystery.truth(self) -> [Painter] { @answer }

spec fn is_alphabetical(crew: [Painter]) -> Bool {
  every i in 0..crew.size, j in 0..i { Int(crew[j].person) < Int(crew[i].person) }
}

// The player is never left to guess between two orders with no scrapes to spend.
pub proof fn no_guess_is_needed(mystery: Mystery, order: Order) {
  require mystery.scrapes_left == 0
  require is_order_of(order, mystery.evidence.crew)

  claim fits(order, mystery.evidence) == (order == mystery.answer)
}

pub type Unfair = painter_repeats | too_few_scrapes

pub fn Mystery.open(answer: Order, scrapes: Size) -> Mystery {
  claim if succeeds { result.answer == answer and result.scrapes_left == scrapes }
  claim if succeeds { result.evidence.scrapes.is_empty() }
  claim (fails :painter_repeats) == not has_no_namesakes(answer)

  // The crew is listed alphabetically, so that the list gives nothing away.
  crew = alphabetical(answer)

  // Each list has all of the other's painters, so without repeats neither is longer.
  prove if has_no_namesakes(answer) { is_order_of(answer, crew) } by {
    pigeonhole(answer, painter => painter, crew)
    pigeonhole(crew, painter => painter, answer)
  }

  evidence = Evidence { crew, scenery: scenery(answer), scrapes: [] }
  suspects = all_orders(crew).filter(order => scenery(order) == evidence.scenery)
  if not suspects.has(answer) { fail Unfair.painter_repeats }
  if not can_settle(suspects, scrapes) { fail Unfair.too_few_scrapes }

  Mystery { answer, evidence, scrapes_left: scrapes, suspects }
}

// Anyone who's there twice is only listed once.
fn alphabetical(painters: [Painter]) -> List<Painter> {
  claim is_alphabetical(result)
  claim every painter in result { painters.has(painter) }
  claim if has_no_namesakes(painters) {
    every painter in painters { result.has(painter) }
  }

  var listed = List<Painter>()
  for at, person in Person.all {
    invariant every painter in listed { painters.has(painter) and Int(painter.person) < at }
    invariant if has_no_namesakes(painters) {
      every painter in painters { Int(painter.person) >= at or listed.has(painter) }
    }

    if painters.first_where(painter => painter.person == person) is some(found) {
      listed.push(found)
    }
  }

  listed
}

pub fn Evidence.scrape_of(self, flat: Flat) -> Scrape? {
  claim (result is none) == every seen in @scrapes { seen.flat != flat }
  claim if result is some(seen) { seen.flat == flat and @scrapes.has(seen) }

  @scrapes.first_where(seen => seen.flat == flat)
}

pub type Refusal = already_scraped(Scrape) | none_left | too_few_would_be_left

// Whether what the player is told, when this flat is refused, is true.
pub spec fn Mystery.is_true_refusal(self, reason: Refusal, flat: Flat) -> Bool {
  match reason {
    :already_scraped(seen) => seen.flat == flat
      and @evidence.scrapes.has(seen)
      and seen.beneath == paint(flat, @answer).beneath
    :none_left => @scrapes_left == 0 and @is_settled()
    :too_few_would_be_left => @scrapes_left > 0
      and not @is_settled()
      and not leaves_enough(flat, @suspects, @scrapes_left - 1)
  }
}

// This never looks at the answer, so a refusal tells the player nothing that they couldn't work
// out.
fn Mystery.refusal(self, flat: Flat) -> Refusal? {
  claim (result is none)
    == (@evidence.scrape_of(flat) is none
      and @scrapes_left > 0
      and leaves_enough(flat, @suspects, @scrapes_left - 1))
  claim if result is some(reason) { @is_true_refusal(reason, flat) }

  if @evidence.scrape_of(flat) is some(seen) { return :already_scraped(seen) }
  if @scrapes_left == 0 { return :none_left }
  if not can_settle_after(flat, @suspects, @scrapes_left - 1) { return :too_few_would_be_left }
  none
}

pub spec fn Mystery.allows(self, flat: Flat) -> Bool { @refusal(flat) is none }

pub fn Mystery.scrape(edit self, flat: Flat) -> Scrape {
  claim succeeds == (old self).allows(flat)
  claim if fails { identical(self, old self) }
  claim if fails reason { @is_true_refusal(reason, flat) }
  claim @answer == old @answer
  claim if (old self).outlasts_any_scrape() { not @is_settled() }
  claim @evidence.crew == old @evidence.crew and @evidence.scenery == old @evidence.scenery
  claim if succeeds {
    result.flat == flat
      and result.beneath == paint(flat, @answer).beneath
      and @evidence.scrapes == old @evidence.scrapes + [result]
      and @scrapes_left == old @scrapes_left - 1
  }

  if @refusal(flat) is some(reason) { fail reason }

  seen = Scrape { flat, beneath: paint(flat, @answer).beneath }
  @evidence.scrapes.push(seen)
  @suspects = narrow(@suspects, flat, seen.beneath)
  @scrapes_left -= 1
  seen
}

// Whether only one order fits the evidence.
pub fn Mystery.is_settled(self) -> Bool {
  claim result == every order: Order {
    if is_possible(order, @evidence) { order == @answer }
  }

  @suspects.size == 1
}

// Whether another order would still fit after one more scrape, whichever flat that is.
pub fn Mystery.outlasts_any_scrape(self) -> Bool {
  Flat.all.all(flat => narrow(@suspects, flat, paint(flat, @answer).beneath).size > 1)
}

// A flat that's worth scraping, or none if the case is settled.
pub fn Mystery.advice(self) -> Flat? {
  // Until the case is settled, there's always a scrape that won't be refused.
  claim (result is none) == @is_settled()
  claim if result is some(flat) { @refusal(flat) is none }

  // Whatever the truth is, that scrape rules out an order that fits so far.
  claim if result is some(flat) {
    any order: Order {
      is_possible(order, @evidence) and paint(flat, order).beneath != paint(flat, @answer).beneath
    }
  }

  if @is_settled() { none } else { best_scrape(@suspects, @scrapes_left) }
}

// This gives the answer away, so it's only for a player who could already work it out.
pub fn Mystery.first_turns(self, turns: Size) -> [Painter] {
  proved require @is_settled()
  claim result == @answer[..min(turns, @evidence.crew.size)]

  @answer.first_items(turns)
}

pub type Verdict =
  | right
  | other_scenery
  | against(Scrape)  // It makes the same scenery, but this scrape rules it out.
  | lookalike        // It's wrong, but only another scrape could show that.

pub fn Mystery.judge(self, order: Order) -> Verdict {
  claim (result is :right) == (order == @answer)
  claim match result {
    :right | :lookalike => fits(order, @evidence)
    :other_scenery => scenery(order) != @evidence.scenery
    :against(seen) => scenery(order) == @evidence.scenery
      and @evidence.scrapes.has(seen)
      and paint(seen.flat, order).beneath != seen.beneath
  }

  // A player who's told to scrape a flat can still do so.
  claim if result is :lookalike and is_order_of(order, @evidence.crew) {
    not @is_settled() and @scrapes_left > 0
  }

  if scenery(order) != @evidence.scenery { return :other_scenery }
  for seen in @evidence.scrapes {
    if paint(seen.flat, order).beneath != seen.beneath { return :against(seen) }
  }

  if order == @answer { :right } else { :lookalike }
}
