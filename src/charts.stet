// Lays out the evidence, and an order's night, as tables with a column for each flat.
import unicode
import ./crew { Painter, Picture, habit }
import ./mystery { Evidence }
import ./orders { has_no_repeats }
import ./stage { Flat, paint, picture_after }

// A label, and then the cells.
type Row = List<Text>

pub fn habits(crew: [Painter]) -> Text { indented(crew.map(painter => habit_row(painter))) }

fn habit_row(painter: Painter) -> Row {
  claim result.size > 0 and result[0] == painter.title()

  // No habit is left out, and none is made up.
  claim every from in Picture.all {
    if habit(painter, from) is some(to) { result[1..].has("{from.noun} > {to.noun}") }
  }

  claim every cell in result[1..] {
    any from in Picture.all {
      habit(painter, from) is some(to) and cell == "{from.noun} > {to.noun}"
    }
  }

  changes =
    Picture.all.filter_map(from => habit(painter, from).map(to => "{from.noun} > {to.noun}"))
  labeled(painter.title(), changes)
}

spec fn has_label_and_flats(cells: [Text], label: Str) -> Bool {
  cells.size == 1 + Flat.all.size and cells[0] == label
}

pub fn flats(evidence: Evidence) -> Text { indented(flat_rows(evidence)) }

fn flat_rows(evidence: Evidence) -> List<Row> {
  claim result.size == 4
    and has_label_and_flats(result[0], "Flat")
    and has_label_and_flats(result[1], "Old")
    and has_label_and_flats(result[2], "Beneath")
    and has_label_and_flats(result[3], "New")
  claim every flat in Flat.all {
    result[0][1 + Int(flat)] == "{1 + Int(flat)}"
      and result[1][1 + Int(flat)] == flat.old_picture.noun
      and result[3][1 + Int(flat)] == evidence.scenery[Int(flat)].noun
  }

  // What's beneath a flat is shown if it has been scraped, and never otherwise.
  claim every flat in Flat.all {
    if evidence.scrapes.any(seen => seen.flat == flat) {
      any seen in evidence.scrapes {
        seen.flat == flat and result[2][1 + Int(flat)] == (seen.beneath?.noun else "canvas")
      }
    } else {
      result[2][1 + Int(flat)] == "?"
    }
  }

  [
    row("Flat", flat => "{flat.number()}"),
    old_row(),
    row("Beneath", flat => match evidence.scrape_of(flat) {
      some(seen) => seen.beneath?.noun else "canvas"
      none => "?"
    }),
    row("New", flat => evidence.scenery[Int(flat)].noun),
  ]
}

// Shows each coat as it goes on, and a dot where the painter walks past.
pub fn replay(order: [Painter]) -> Text {
  proved require has_no_repeats(order)

  indented(replay_rows(order))
}

spec fn shows_turn(cells: [Text], order: [Painter], turn: Int) -> Bool {
  0 <= turn < order.size
    and has_label_and_flats(cells, order[turn].title())
    and every flat in Flat.all {
      cells[1 + Int(flat)]
        == (habit(order[turn], picture_after(flat, order[..turn]))?.noun else ".")
    }
}

spec fn shows_scenery(cells: [Text], label: Str, order: [Painter]) -> Bool {
  has_label_and_flats(cells, label)
    and every flat in Flat.all { cells[1 + Int(flat)] == picture_after(flat, order).noun }
}

fn replay_rows(order: [Painter]) -> List<Row> {
  proved require has_no_repeats(order)
  claim result.size == order.size + 2
  claim shows_scenery(result[0], "Old", [])
  claim every turn in 0..order.size { shows_turn(result[turn + 1], order, turn) }
  claim shows_scenery(result[order.size + 1], "Result", order)

  var rows: List<Row> = [old_row()]
  for turn, painter in order {
    invariant rows.size == turn + 1 and shows_scenery(rows[0], "Old", [])
    invariant every done in 0..turn { shows_turn(rows[done + 1], order, done) }

    rows.push(row(painter.title(), flat => {
      surface = paint(flat, order[..turn + 1])
      if surface.painter == painter { surface.top.noun } else { "." }
    }))
  }

  rows.push(row("Result", flat => paint(flat, order).top.noun))
  rows
}

fn old_row() -> Row { row("Old", flat => flat.old_picture.noun) }

fn row(label: Str, cell: fn(Flat) -> Text) -> Row { labeled(label, Flat.all.map(cell)) }

fn labeled(label: Str, cells: [Text]) -> Row {
  var all: Row = [label]
  all.extend(cells)
  all
}

fn indented(rows: [Row]) -> Text {
  unicode.format_table(rows, []).lines().map(line => "  {line}").join("\n")
}
