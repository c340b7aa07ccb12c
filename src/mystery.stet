// One night's case: the true order, and what the player has learned of it.
import ./crew { Painter, Picture }
import ./deduction { are_enough, best_scrape, can_settle, can_settle_after, leaves_enough, narrow }
import ./orders { Order, all_orders, is_order_of }
import ./stage { Flat, paint, scenery }

// `beneath` is none if the flat has only ever had one coat.
pub data Scrape { flat: Flat, beneath: Picture? }

// All that the player has seen, apart from the habits and the old scenery, which never vary.
pub data Evidence { crew: List<Painter>, scenery: List<Picture>, scrapes: List<Scrape> }

spec fn fits(order: [Painter], evidence: Evidence) -> Bool {
  scenery(order) == evidence.scenery
    and every seen in evidence.scrapes { paint(seen.flat, order).beneath == seen.beneath }
}

pub type Mystery {
  answer: Order,
  pub readonly evidence: Evidence,
  pub readonly scrapes_left: Size,
  suspects: List<Order>,
}
  // Nothing that the player has seen is a lie.
  claim @suspects.has(@answer) and every order in @suspects { fits(order, @evidence) }

  // No order that fits is overlooked, and the scrapes that are left can tell them all apart.
  claim every order: Order {
    if is_order_of(order, @evidence.crew) and fits(order, @evidence) { @suspects.has(order) }
  }
  claim are_enough(@scrapes_left, @suspects)

// The player is never left to guess between two orders with no scrapes to spend.
pub proof fn no_guess_is_needed(mystery: Mystery, order: Order) {
  require mystery.scrapes_left == 0
  require is_order_of(order, mystery.evidence.crew)

  claim fits(order, mystery.evidence) == (order == mystery.answer)
}

pub type Unfair = painter_repeats | too_few_scrapes

pub fn Mystery.open(answer: Order, scrapes: Size) -> Mystery {
  claim if succeeds { result.answer == answer and result.scrapes_left == scrapes }

  // The crew is listed alphabetically, so that the list gives nothing away.
  crew = Painter.all.filter(painter => answer.has(painter))
  evidence = Evidence { crew, scenery: scenery(answer), scrapes: [] }
  suspects = all_orders(crew).filter(order => scenery(order) == evidence.scenery)
  if not suspects.has(answer) { fail Unfair.painter_repeats }
  if not can_settle(suspects, scrapes) { fail Unfair.too_few_scrapes }

  Mystery { answer, evidence, scrapes_left: scrapes, suspects }
}

pub fn Evidence.scrape_of(self, flat: Flat) -> Scrape? {
  @scrapes.first_where(seen => seen.flat == flat)
}

pub type Refusal = already_scraped(Scrape) | none_left | too_few_would_be_left

// This never looks at the answer, so a refusal tells the player nothing that they couldn't work
// out.
fn Mystery.refusal(self, flat: Flat) -> Refusal? {
  claim (result is none)
    == (@evidence.scrape_of(flat) is none
      and @scrapes_left > 0
      and leaves_enough(flat, @suspects, @scrapes_left - 1))

  if @evidence.scrape_of(flat) is some(seen) { return :already_scraped(seen) }
  if @scrapes_left == 0 { return :none_left }
  if not can_settle_after(flat, @suspects, @scrapes_left - 1) { return :too_few_would_be_left }
  none
}

pub fn Mystery.scrape(edit self, flat: Flat) -> Scrape {
  claim fails == ((old self).refusal(flat) is not none)
  claim if fails { identical(self, old self) }
  claim @answer == old @answer
  claim if succeeds {
    result.flat == flat
      and result.beneath == paint(flat, @answer).beneath
      and @evidence.scrapes == old @evidence.scrapes + [result]
      and @scrapes_left == old @scrapes_left - 1
  }

  if @refusal(flat) is some(reason) { fail reason }

  seen = Scrape { flat, beneath: paint(flat, @answer).beneath }
  @evidence.scrapes.push(seen)
  @suspects = narrow(@suspects, flat, seen.beneath)
  @scrapes_left -= 1
  seen
}

// Whether only one order fits the evidence.
pub fn Mystery.is_settled(self) -> Bool { @suspects.size == 1 }

// A flat that's worth scraping, or none if the case is settled.
pub fn Mystery.advice(self) -> Flat? {
  // Until the case is settled, there's always a scrape that won't be refused.
  claim (result is none) == @is_settled()
  claim if result is some(flat) { @refusal(flat) is none }

  if @is_settled() { none } else { best_scrape(@suspects, @scrapes_left) }
}

pub fn Mystery.first_turns(self, turns: Size) -> [Painter] { @answer.first_items(turns) }

pub type Verdict =
  | right
  | other_scenery
  | against(Scrape)  // It makes the same scenery, but this scrape rules it out.
  | lookalike        // It's wrong, but only another scrape could show that.

pub fn Mystery.judge(self, order: Order) -> Verdict {
  claim (result is :right) == (order == @answer)
  claim match result {
    :right | :lookalike => fits(order, @evidence)
    :other_scenery => scenery(order) != @evidence.scenery
    :against(seen) =>
      @evidence.scrapes.has(seen) and paint(seen.flat, order).beneath != seen.beneath
  }

  if scenery(order) != @evidence.scenery { return :other_scenery }
  for seen in @evidence.scrapes {
    if paint(seen.flat, order).beneath != seen.beneath { return :against(seen) }
  }

  if order == @answer { :right } else { :lookalike }
}
