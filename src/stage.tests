import ./company
import ./crew { regulars }

// Odile and Bram are the spec's own example.
expect scenery(regulars([:odile, :bram])) == [:drum, :cake, :blackboard, :exam_paper, :examiner]
expect scenery(regulars([:bram, :odile])) == [:boat, :moon, :blackboard, :exam_paper, :examiner]

test "only the last coat counts as beneath" {
  expected = Surface { top: :cake, beneath: :moon, painter: Painter { person: :bram } }
  expect paint(:exam_paper, regulars([:ines, :pim, :bram, :odile])) == expected
}

test "a flat that nobody repaints has nothing beneath" {
  expect paint(:blackboard, regulars([:odile, :bram])) == Surface { top: :blackboard }
  expect paint(:desk, []) == Surface { top: :desk }
}

test "the cake has a painter only if there's exactly one cake" {
  expect cake_painter(regulars([:odile, :bram]))?.person == :bram
  expect cake_painter(regulars([:bram, :odile])) is none
  expect cake_painter(regulars([:ines, :odile, :pim, :bram])) is none
}

test "a guest paints by tonight's habits, and adds one coat at most" {
  expect scenery([company.greta]) == [:goose, :clock, :blackboard, :exam_paper, :examiner]
  expect scenery([company.other_greta]) == [:goose, :drum, :blackboard, :exam_paper, :examiner]
  expect cake_painter(regulars([:pim, :tansy]) + [company.greta]) == company.greta
}
