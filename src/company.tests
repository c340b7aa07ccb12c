// Painters for tests.
import ./crew { GuestHabits, Habit, Painter, Person }

const habits = GuestHabits {
  first: Habit { from: :goose, to: :cake },
  second: Habit { from: :desk, to: :goose },
}

pub const greta = Painter { person: :greta, guest_habits: habits }

// Greta, as she might be on another night.
pub const other_greta = Painter {
  person: :greta,
  guest_habits: GuestHabits { ..habits, third: Habit { from: :clock, to: :drum } },
}

pub const everyone: List<Painter> = Person.all.map(person => {
  Painter { person, guest_habits: if person.is_guest { habits } else { none } }
})
