// The orders in which a crew could have come through.
import ./crew { Painter }

pub type Order = List<Painter>

// Whether these are painters from the crew, with nobody twice.
pub spec fn is_drawn_from(order: [Painter], crew: [Painter]) -> Bool {
  (every i in 0..order.size { crew.has(order[i]) })
    and every i in 0..order.size, j in 0..i { order[i] != order[j] }
}

// Whether the whole crew comes through, once each.
pub spec fn is_order_of(order: [Painter], crew: [Painter]) -> Bool {
  order.size == crew.size and is_drawn_from(order, crew)
}

pub fn all_orders(crew: [Painter]) -> List<Order> {
  // No order is overlooked.
  claim every order: Order {
    if is_order_of(order, crew) { result.has(order) }
  }

  openings(crew, crew.size)
}

// Every way to fill the first `turns` turns.
fn openings(crew: [Painter], turns: Size) -> List<Order> {
  claim every order: Order {
    if order.size == turns and is_drawn_from(order, crew) { result.has(order) }
  }

  if turns == 0 { return [[]] }
  shorter = openings(crew, turns - 1)
  var longer = List<Order>()
  for at, opening in shorter {
    invariant every done in shorter[..at], painter in crew {
      done.has(painter) or longer.has(done + [painter])
    }

    longer.append(continuations(opening, crew))
  }

  prove every order: Order {
    if order.size == turns and is_drawn_from(order, crew) { longer.has(order) }
  } by {
    if order.size == turns and is_drawn_from(order, crew) {
      spec start = order[..turns - 1]
      prove is_drawn_from(start, crew)

      // An order is a shorter one, and then a painter who wasn't in that.
      prove order == start + [order[turns - 1]]
    }
  }

  longer
}

// Every way to fill one more turn.
fn continuations(opening: Order, crew: [Painter]) -> List<Order> {
  claim every painter in crew { opening.has(painter) or result.has(opening + [painter]) }

  crew.filter(painter => not opening.has(painter)).map(painter => opening + [painter])
}
