// What's asked of a new night, and how far an order is from that.
import /src/charts
import /src/crew { Painter, Picture }
import /src/deduction { can_settle, narrow }
import /src/layout
import /src/orders { Order, all_orders }
import /src/stage { Flat, cake_painter, paint, scenery }

pub type NewNight = Int where 13 <= it <= 365, "must be from 13 to 365"

pub table crew_size(number: NewNight) -> Size {
  13..=100  => 5
  101..=250 => 6
  else      => 7
}

// How many scrapes a perfect player might need.
pub fn scrapes_needed(number: NewNight) -> Size {
  if number >= 341 { 3 } else { 2 }
}

// More than any order can score once its scenery is right.
const hopeless = 1000

// Returns 0 if the order makes a good night. Otherwise a lower score is nearer to one.
pub fn score(order: Order, needed_scrapes: Size) -> Int {
  faults = surface_faults(order)
  if faults > 0 { hopeless + faults } else { puzzle_faults(order, needed_scrapes) }
}

// The faults that can be seen without trying any other order.
fn surface_faults(order: Order) -> Int {
  made = scenery(order)
  checks = [
    made.has(:carousel),
    made.has(:brass_band),
    made.count(picture => picture == :cake) == 1,
    not order.map(painter => Int(painter.person)).is_sorted(),
    charts.habits(order).lines().all(line => line.size <= layout.columns),
  ]

  checks.count(holds => not holds) + Flat.all.count(flat => paint(flat, order).beneath is none)
}

fn puzzle_faults(order: Order, needed_scrapes: Size) -> Int {
  made = scenery(order)
  fitting = all_orders(order).filter(other => {
    Flat.all.all(flat => paint(flat, other).top == made[Int(flat)])
  })

  // Orders with the same paint beneath every flat can't be told apart by any scrapes.
  twins = fitting.size - Set.of(fitting.map(other => undercoats(other))).size
  giveaways = Flat.all.count(flat => narrow(fitting, flat, paint(flat, order).beneath).size == 1)
  checks = [
    fitting.size >= 4,
    fitting.any(other => cake_painter(other) != cake_painter(order)),
    twins == 0
      and can_settle(fitting, needed_scrapes)
      and not can_settle(fitting, needed_scrapes - 1),
  ]

  checks.count(holds => not holds) + giveaways + (4 * twins).isqrt()
}

fn undercoats(order: [Painter]) -> List<Picture?> {
  Flat.all.map(flat => paint(flat, order).beneath)
}
