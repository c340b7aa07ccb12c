// Checks every night against a plain model, which shares only the table of habits with the game.
import ./crew { Painter, Picture, habit }
import ./mystery { Evidence, Mystery }
import ./orders { Order }
import ./stage { Flat, cake_painter }

data Coat { picture: Picture, painter: Painter? }

// Every coat on a flat, with the top one first.
fn coats(flat: Flat, order: [Painter]) -> List<Coat> {
  var stack: List<Coat> = [Coat { picture: flat.old_picture, painter: none }]
  for painter in order {
    if habit(painter, stack[0].picture) is some(picture) {
      stack.insert(0, Coat { picture, painter })
    }
  }

  stack
}

fn permutations(crew: [Painter]) -> List<Order> {
  first = crew.first() else return [[]]
  var found = List<Order>()
  for rest in permutations(crew[1..]) {
    for at in 0..=rest.size { found.push(rest[..at] + [first] + rest[at..]) }
  }

  found
}

fn fits(order: [Painter], evidence: Evidence) -> Bool {
  Flat.all.all(flat => coats(flat, order)[0].picture == evidence.scenery[Int(flat)])
    and evidence.scrapes.all(seen => coats(seen.flat, order).get(1)?.picture == seen.beneath)
}

fn fitting_orders(evidence: Evidence) -> List<Order> {
  permutations(evidence.crew).filter(order => fits(order, evidence))
}

fn cake_painters(order: [Painter]) -> List<Painter> {
  top_coats = Flat.all.map(flat => coats(flat, order)[0])
  top_coats.filter(coat => coat.picture == :cake).filter_map(coat => coat.painter)
}

// Tries every series of scrapes. Wherever no more are allowed, only the answer may fit.
fn explore(mystery: Mystery, answer: Order, lookalikes: [Order]) {
  var is_dead_end = true
  for flat in Flat.all {
    var next = copy mystery
    _ = next.scrape(flat) catch _ { continue }
    is_dead_end = false
    explore(next, answer, lookalikes)
  }

  fitting = lookalikes.filter(order => fits(order, mystery.evidence))
  expect mystery.is_settled() == (fitting == [answer])
  if is_dead_end { expect fitting == [answer] }
}

test "whichever flats are scraped, exactly one order fits in the end" {
  night = all[each(0..all.size)]
  mystery = Mystery.open(night.order, night.usual_scrapes)
  explore(mystery, night.order, fitting_orders(mystery.evidence))
}

test "every night has a carousel, a band and one cake that several could have painted" {
  night = all[each(0..all.size)]
  evidence = Mystery.open(night.order, night.usual_scrapes).evidence
  expect evidence.scenery.has(:carousel) and evidence.scenery.has(:brass_band)
  expect Flat.all.all(flat => not evidence.scenery.has(flat.old_picture))

  [painter] = cake_painters(night.order) else panic("there isn't exactly one cake")
  expect cake_painter(night.order) == painter
  expect fitting_orders(evidence).any(order => cake_painters(order) != [painter])
}

test "the crew is listed alphabetically, which is never the answer" {
  night = all[each(0..all.size)]
  crew = Mystery.open(night.order, night.usual_scrapes).evidence.crew
  expect crew == night.order.sorted_by(painter => painter.title())
  expect crew != night.order
}

test "every night has exactly one scrape to spare" {
  night = all[each(0..all.size)]
  _ = Mystery.open(night.order, night.usual_scrapes - 1)
  expect Mystery.open(night.order, night.usual_scrapes - 2) fails :too_few_scrapes
}

test "no two nights look alike" {
  // A guest's habits under another name are still the same habits.
  looks = all.map(night => {
    habits = night.order.flat_map(painter => {
      Picture.all.filter_map(from => habit(painter, from).map(to => "{from.noun} > {to.noun}"))
    })

    (habits.sorted(), Flat.all.map(flat => coats(flat, night.order)[0].picture))
  })

  expect Set.of(looks).size == all.size
}

expect all.size == 365

test "the crews grow through the year, and always have two of the eight" {
  number = each(13..=365)
  crew = all[number - 1].order
  expect crew.size == if number <= 100 { 5 } else if number <= 250 { 6 } else { 7 }

  eight = "Bram Cosmo Hattie Ines Odile Pim Tansy Wendell".words().list()
  expect crew.count(painter => eight.has(painter.title())) >= 2
  expect Set.of(crew.map(painter => painter.title()[0])).size == crew.size
}

// With the one to spare, that's just what a perfect player might need.
test "a later night allows three scrapes, or four from night 341" {
  number = each(13..=365)
  expect all[number - 1].usual_scrapes == if number < 341 { 3 } else { 4 }
}

test "at least four orders fit a later night, and no single scrape settles it" {
  night = all[each(12..all.size)]
  start = Mystery.open(night.order, night.usual_scrapes)
  lookalikes = fitting_orders(start.evidence)
  expect lookalikes.size >= 4
  for flat in Flat.all {
    var mystery = copy start
    _ = mystery.scrape(flat)
    expect lookalikes.count(order => fits(order, mystery.evidence)) > 1
  }
}
