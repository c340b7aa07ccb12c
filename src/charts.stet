// Lays out the evidence, and an order's night, as tables with a column for each flat.
import unicode
import ./crew { Painter, Picture, habit }
import ./mystery { Evidence }
import ./stage { Flat, paint }

pub fn habits(crew: [Painter]) -> Text {
  indented(crew.map(painter => {
    changes =
      Picture.all.filter_map(from => habit(painter, from).map(to => "{from.noun} > {to.noun}"))
    labeled(painter.title, changes)
  }))
}

pub fn flats(evidence: Evidence) -> Text {
  indented([
    row("Flat", flat => "{flat.number()}"),
    old_row(),
    row("Beneath", flat => match evidence.scrape_of(flat) {
      some(seen) => seen.beneath?.noun else "canvas"
      none => "?"
    }),
    row("New", flat => evidence.scenery[Int(flat)].noun),
  ])
}

// Shows each coat as it goes on, and a dot where the painter walks past.
pub fn replay(order: [Painter]) -> Text {
  var rows: List<List<Text>> = [old_row()]
  for turn, painter in order {
    rows.push(row(painter.title, flat => {
      surface = paint(flat, order[..turn + 1])
      if surface.painter == painter { surface.top.noun } else { "." }
    }))
  }

  rows.push(row("Result", flat => paint(flat, order).top.noun))
  indented(rows)
}

fn old_row() -> List<Text> { row("Old", flat => flat.old_picture.noun) }

fn row(label: Str, cell: fn(Flat) -> Text) -> List<Text> { labeled(label, Flat.all.map(cell)) }

fn labeled(label: Str, cells: [Text]) -> List<Text> {
  var all: List<Text> = [label]
  all.extend(cells)
  all
}

fn indented(rows: [List<Text>]) -> Text {
  unicode.format_table(rows, []).lines().map(line => "  {line}").join("\n")
}
