// Finds a night by making small changes to a random one, and mostly keeping those that help.
import random { Rng }
import /src/crew { GuestHabits, Habit, Painter, Person, Picture, paintable, people }
import /src/orders { Order }
import /src/roster { Night }
import ./brief { NewNight }

const changes_before_starting_again = 20_000

// The same number always gives the same night.
pub fn compose(number: NewNight) -> Night {
  var rng = random.new(number)
  needed = brief.scrapes_needed(number)
  loop {
    var order = random_crew(edit rng, brief.crew_size(number))
    var score = brief.score(order, needed)
    for _ in 0..changes_before_starting_again {
      if score == 0 { return Night.with_spare(order, needed) }
      next = changed(edit rng, order)
      next_score = brief.score(next, needed)

      // An occasional step back leads out of a dead end.
      if next_score <= score or next_score == score + 1 and rng.chance(0.05) {
        order = next
        score = next_score
      }
    }
  }
}

// There are at least two regulars, and at least two guests.
fn random_crew(edit rng: Rng, size: Size) -> Order {
  regulars = 2 + rng.below(min(size - 3, 3))
  var order = Order()
  for turn in 0..size {
    order.push(newcomer(edit rng, order, is_guest: turn >= regulars))
  }

  rng.shuffle(edit order)
  order
}

// Moves one painter, or replaces a regular, or changes a guest's habits.
fn changed(edit rng: Rng, order: Order) -> Order {
  var next = copy order
  turn = rng.below(order.size)
  if rng.chance(0.25) {
    painter = next.remove(turn)
    next.insert(rng.below(order.size), painter)
  } else if order[turn].guest_habits is some(habits) {
    // Keeping one or two of the habits makes the change a small one.
    var kept: List<Habit> = [habits.first, habits.second]
    if habits.third is some(third) { kept.push(third) }
    rng.shuffle(edit kept)
    kept.truncate(kept.size - 1)
    next[turn] = Painter { ..order[turn], guest_habits: filled_out(edit rng, kept) }
  } else {
    next[turn] = newcomer(edit rng, order, is_guest: false)
  }

  next
}

fn newcomer(edit rng: Rng, crew: [Painter], is_guest: Bool) -> Painter {
  free = Person.all.filter(person => person.is_guest == is_guest and not people(crew).has(person))
  person = rng.choice(free) else panic("a crew never has everyone")
  Painter { person, guest_habits: if is_guest { filled_out(edit rng, []) } else { none } }
}

// Adds random habits until there are two or three. Nobody paints over a cake.
fn filled_out(edit rng: Rng, take habits: List<Habit>) -> GuestHabits {
  count = 2 + rng.below(2)
  while habits.size < count {
    from = Picture.all[rng.below(Picture.all.size)]
    to = paintable[rng.below(paintable.size)]
    if from != to and from != :cake and habits.all(other => other.from != from) {
      habits.push(Habit { from, to })
    }
  }

  GuestHabits { first: habits[0], second: habits[1], third: habits.get(2) }
}
