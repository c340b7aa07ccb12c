// The orders in which a crew could have come through.
import ./crew { Painter }

pub type Order = List<Painter>

// Whether these are painters from the crew, with nobody twice.
pub spec fn is_drawn_from<T: Exact + Equal>(order: [T], crew: [T]) -> Bool {
  (every i in 0..order.size { crew.has(order[i]) }) and has_no_repeats(order)
}

// Whether the whole crew comes through, once each.
pub spec fn is_order_of<T: Exact + Equal>(order: [T], crew: [T]) -> Bool {
  order.size == crew.size and is_drawn_from(order, crew)
}

pub spec fn has_no_repeats<T: Exact + Equal>(items: [T]) -> Bool {
  every i in 0..items.size, j in 0..i { items[i] != items[j] }
}

// Whether nobody is there twice, even with other habits.
pub spec fn has_no_namesakes(painters: [Painter]) -> Bool {
  every i in 0..painters.size, j in 0..i { painters[i].person != painters[j].person }
}

pub fn all_orders(crew: [Painter]) -> List<Order> {
  // No order is overlooked.
  claim every order: Order {
    if is_order_of(order, crew) { result.has(order) }
  }

  // Nothing else is listed, and nothing twice, so the list's size is a count of orders.
  claim every order in result { is_order_of(order, crew) }
  claim if has_no_repeats(crew) { has_no_repeats(result) }

  beginnings(crew, crew.size)
}

// Every way to fill the first `turns` turns.
fn beginnings(crew: [Painter], turns: Size) -> List<Order> {
  claim every order: Order {
    if order.size == turns and is_drawn_from(order, crew) { result.has(order) }
  }

  claim every order in result { order.size == turns and is_drawn_from(order, crew) }
  claim if has_no_repeats(crew) { has_no_repeats(result) }

  if turns == 0 { return [[]] }
  shorter = beginnings(crew, turns - 1)
  var longer = List<Order>()
  for at, beginning in shorter {
    invariant every done in shorter[..at], painter in crew {
      done.has(painter) or longer.has(done + [painter])
    }

    invariant every order in longer {
      order.size == turns and is_drawn_from(order, crew) and shorter[..at].has(order[..turns - 1])
    }

    longer.append(continuations(beginning, crew))
  }

  prove every order: Order {
    if order.size == turns and is_drawn_from(order, crew) { longer.has(order) }
  } by {
    if order.size == turns and is_drawn_from(order, crew) {
      spec start = order[..turns - 1]
      prove is_drawn_from(start, crew)

      // An order is a shorter one, and then a painter who wasn't in that.
      prove order == start + [order[turns - 1]]
    }
  }

  longer
}

// Every way to fill one more turn.
fn continuations(beginning: Order, crew: [Painter]) -> List<Order> {
  claim every painter in crew { beginning.has(painter) or result.has(beginning + [painter]) }
  claim every order in result {
    order.size == beginning.size + 1
      and order[..beginning.size] == beginning
      and crew.has(order[beginning.size])
      and not beginning.has(order[beginning.size])
  }

  claim if has_no_repeats(crew) { has_no_repeats(result) }

  crew.filter(painter => not beginning.has(painter)).map(painter => beginning + [painter])
}
