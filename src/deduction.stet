// How scrapes tell orders apart. A suspect is an order that fits the evidence so far. Nothing here
// knows which suspect is the true one, so no plan can rely on luck.
import ./crew { Picture }
import ./orders { Order }
import ./stage { Flat, paint }

// The suspects that are left after a scrape shows this.
pub fn narrow(suspects: [Order], flat: Flat, beneath: Picture?) -> List<Order> {
  suspects.filter(order => paint(flat, order).beneath == beneath)
}

// Whether this many scrapes, well chosen, leave one suspect whatever they show.
pub spec fn are_enough(scrapes: Int, suspects: [Order]) -> Bool {
  decreases scrapes

  if suspects.size <= 1 { return true }
  scrapes > 0 and any flat in Flat.all {
    is_telling(flat, suspects) and every truth in suspects {
      are_enough(scrapes - 1, narrow(suspects, flat, paint(flat, truth).beneath))
    }
  }
}

// Whether the suspects disagree about what's beneath this flat.
pub fn is_telling(flat: Flat, suspects: [Order]) -> Bool {
  claim result
    == any a in suspects, b in suspects { paint(flat, a).beneath != paint(flat, b).beneath }

  suspects.any(order => paint(flat, order).beneath != paint(flat, suspects[0]).beneath)
}

pub fn can_settle(suspects: [Order], scrapes: Size) -> Bool {
  claim result == are_enough(scrapes, suspects)

  suspects.size <= 1 or best_scrape(suspects, scrapes) is not none
}

// A flat that rules out a suspect, and leaves enough scrapes to finish.
pub fn best_scrape(suspects: [Order], scrapes: Size) -> Flat? {
  claim if suspects.size > 1 { (result is not none) == are_enough(scrapes, suspects) }
  claim if result is some(flat) {
    scrapes > 0 and is_telling(flat, suspects) and leaves_enough(flat, suspects, scrapes - 1)
  }

  if scrapes == 0 { return none }
  for flat in Flat.all {
    if is_telling(flat, suspects) and can_settle_after(flat, suspects, scrapes - 1) { return flat }
  }

  none
}

// Whether this many more scrapes are enough, whatever scraping the flat shows.
pub spec fn leaves_enough(flat: Flat, suspects: [Order], more: Int) -> Bool {
  every truth in suspects {
    are_enough(more, narrow(suspects, flat, paint(flat, truth).beneath))
  }
}

pub fn can_settle_after(flat: Flat, suspects: [Order], more: Size) -> Bool {
  claim result == leaves_enough(flat, suspects, more)

  for truth in suspects {
    if not can_settle(narrow(suspects, flat, paint(flat, truth).beneath), more) { return false }
  }

  true
}
