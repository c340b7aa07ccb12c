// Odile and Bram are the spec's own example.
expect scenery([:odile, :bram]) == [:drum, :cake, :blackboard, :exam_paper, :examiner]
expect scenery([:bram, :odile]) == [:boat, :moon, :blackboard, :exam_paper, :examiner]

test "only the last coat counts as beneath" {
  expected = Surface { top: :cake, beneath: :moon, painter: :bram }
  expect paint(:exam_paper, [:ines, :pim, :bram, :odile]) == expected
}

test "a flat that nobody repaints has nothing beneath" {
  expect paint(:blackboard, [:odile, :bram]) == Surface { top: :blackboard }
  expect paint(:desk, []) == Surface { top: :desk }
}

test "the cake has a painter only if there's exactly one cake" {
  expect cake_painter([:odile, :bram]) == :bram
  expect cake_painter([:bram, :odile]) is none
  expect cake_painter([:ines, :odile, :pim, :bram]) is none
}
