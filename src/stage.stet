// The flats, and what an order of painters does to them.
import ./crew { Painter, Picture, habit }

// A flat is named for what it showed in the exam dream.
pub table Flat | old_picture: Picture {
  desk         | :desk
  clock        | :clock
  blackboard   | :blackboard
  exam_paper   | :exam_paper
  examiner     | :examiner
}

// The number that the player knows it by.
pub fn Flat.number(self) -> Int { Int(self) + 1 }

// A painted flat. `beneath` and `painter` describe the top coat, and are none if nobody added one.
pub data Surface { top: Picture, beneath: Picture? = none, painter: Painter? = none }

// What the flat shows once these painters have come through.
pub spec fn picture_after(flat: Flat, order: [Painter]) -> Picture {
  last = order.last() else return flat.old_picture
  found = picture_after(flat, order[..order.size - 1])
  habit(last, found) else found
}

// Whether the painter who came at this turn had a habit for what they found on the flat.
spec fn repaints(flat: Flat, order: [Painter], turn: Int) -> Bool {
  0 <= turn < order.size and habit(order[turn], picture_after(flat, order[..turn])) is not none
}

// The last turn at which the flat was repainted.
spec fn last_repaint(flat: Flat, order: [Painter]) -> Int? {
  claim if result is some(turn) { 0 <= turn < order.size }

  if order.is_empty() { return none }
  turn = order.size - 1
  if repaints(flat, order, turn) { turn } else { last_repaint(flat, order[..turn]) }
}

// Sends the painters past one flat. The true night and every answer are painted by this function.
pub fn paint(flat: Flat, order: [Painter]) -> Surface {
  claim result.top == picture_after(flat, order)
  claim match last_repaint(flat, order) {
    some(turn) => {
      result.painter == order[turn] and result.beneath == picture_after(flat, order[..turn])
    }
    none => result.painter is none and result.beneath is none
  }

  // The top coat can always be explained by a habit of someone who came through.
  claim if result.painter is some(painter) {
    order.has(painter) and result.beneath is some(found) and habit(painter, found) == result.top
  } else {
    result.top == flat.old_picture
  }

  var surface = Surface { top: flat.old_picture }
  for turn, painter in order {
    invariant surface.top == picture_after(flat, order[..turn])

    if habit(painter, surface.top) is some(top) {
      surface = Surface { top, beneath: surface.top, painter }
    }
  }

  surface
}

// In any order, a painter leaves a flat alone or puts one coat straight onto what they found, even
// if they have a habit for what they've just painted.
pub proof fn one_coat_at_most(flat: Flat, order: [Painter], turn: Int) {
  require 0 <= turn < order.size

  spec before = paint(flat, order[..turn])
  spec after = paint(flat, order[..turn + 1])
  claim after == before
    or (after.beneath == before.top and after.top == habit(order[turn], before.top))
}

// What the curtain rises on, flat by flat.
pub fn scenery(order: [Painter]) -> List<Picture> {
  claim result.size == Flat.all.size
  claim every flat in Flat.all { result[Int(flat)] == picture_after(flat, order) }

  Flat.all.map(flat => paint(flat, order).top)
}

// Whether this painter was the last to repaint a flat that ended as a cake.
pub spec fn made_a_cake(painter: Painter, order: [Painter]) -> Bool {
  any flat in Flat.all {
    picture_after(flat, order) == :cake
      and last_repaint(flat, order) is some(turn)
      and order[turn] == painter
  }
}

// Who painted the cake. Returns none unless there's exactly one.
pub fn cake_painter(order: [Painter]) -> Painter? {
  claim (result is not none) == (Flat.all.count(flat => picture_after(flat, order) == :cake) == 1)
  claim if result is some(painter) { made_a_cake(painter, order) }

  [flat] = Flat.all.filter(flat => paint(flat, order).top == :cake) else return none
  paint(flat, order).painter
}
