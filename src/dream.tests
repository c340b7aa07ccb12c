import ./company
import ./crew { regulars, habit }

expect tell(regulars([:ines, :pim, :bram, :odile])) == [
  "The sleeper sits down at a carousel.\n    A cleverer child's answers go by once a minute.",
  "High on the wall, a moon counts off the minutes.\n    There are two weeks to go.",
  "The questions are chalked on a whale.\n    It dives, taking the algebra with it.",
  "The sleeper turns over a cake and begins.\n    At last, a subject with some layers to it.",
  "Down the aisle comes a brass band, looking for cheats.\n    It calls for silence, in B flat.",
  "Then everybody sings, and the sleeper wakes with crumbs on the pillow.",
]

test "with no painters, it's the exam dream" {
  dream = tell([])
  expect dream[0] == "The sleeper sits down at a desk."
  expect dream[5] == "There is no cake. The sleeper wakes with a feeling that someone forgot."
}

expect tell(regulars([:ines, :odile, :pim, :bram]))[5]
  == "With 3 cakes to blow out, the sleeper wakes 3 years older."

test "every coat that can go on a flat has its own mishap" {
  painted =
    company.everyone.flat_map(painter => Picture.all.filter_map(from => habit(painter, from)))
  expect painted.all(picture => crew.paintable.has(picture))
  expect mishap(each(Flat.all), each(crew.paintable)) is not none
}

test "no two scenes have the same mishap" {
  mishaps = Flat.all.flat_map(flat => Picture.all.filter_map(picture => mishap(flat, picture)))
  expect Set.of(mishaps.map(text => "{text}")).size == mishaps.size
}
