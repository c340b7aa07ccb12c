// A plain model of a player, who knows only what has been printed. It works on words, and shares
// no code or table with the game.

// The player's number for a flat is one more.
pub const flats: List<Int> = [0, 1, 2, 3, 4]

pub data Habit { painter: Text, from: Text, to: Text }

pub data Board {
  crew: List<Text>,
  habits: List<Habit>,
  old_scenery: List<Text>,
  new_scenery: List<Text>,
  scrapes: Int,
}

// What an order does. `turns` has a row for each painter, and the rest an item for each flat.
pub data Outcome {
  order: List<Text>,
  turns: List<List<Text>> = [],
  scenery: List<Text>,
  beneath: List<Text>,
  painters: List<Text>,
}

pub fn paragraphs(text: Str) -> List<Text> { text.split_text("\n\n").map(part => "{part}") }

// The paragraphs of a night's opening that tests look at.
pub data Opening { roll_call: Text, rules: Text, habits: Text, instructions: Text }

pub fn read_opening(page: Str) -> Opening {
  // The notice of a raised count is the only paragraph that comes and goes.
  parts = paragraphs(page).filter(part => not part.starts_with("You asked for"))
  [_title, _premise, roll_call, given_rules, habits, _scenery, _count, instructions] =
    parts else panic("an opening needs eight paragraphs")
  Opening { roll_call, rules: given_rules, habits, instructions }
}

// The instructions show how to name an order, on the line above the one that says so.
pub fn Opening.example_order(self) -> Str {
  lines = @instructions.lines()
  at = lines.find_where(line => line.contains("to name an order")) else panic("there's no example")
  lines[at - 1]
}

pub fn unwrapped(text: Str) -> Text { text.words().list().join(" ") }

pub fn with_article(noun: Str) -> Text {
  if "aeiou".has(noun[0]) { "an {noun}" } else { "a {noun}" }
}

// The cells of the table that's under this heading.
fn table_under(heading: Str, page: Str) -> List<List<Text>> {
  [paragraph] = paragraphs(page).filter(part => part.starts_with(heading))
    else panic("there isn't one table under {heading}")
  paragraph.lines()[1..].map(line => {
    line.split_text("  ").filter(cell => not cell.is_blank()).map(cell => "{cell.trim()}")
  })
}

// Each column is as wide as its widest cell, and has two spaces before it.
pub fn laid_out(rows: [List<Text>]) -> Text {
  var widths = List.filled(rows.map(row => row.size).max() else 0, 0)
  for row in rows {
    for at, cell in row { widths[at] = max(widths[at], cell.size) }
  }

  var lines = List<Text>()
  for row in rows {
    var line = ""
    for at, cell in row { line.add("  {cell.pad_end(widths[at])}") }
    lines.push(line.trim_end())
  }

  lines.join("\n")
}

pub fn labeled(label: Str, cells: [Text]) -> List<Text> { ["{label}"] + cells }

pub fn read_board(page: Str) -> Board {
  var crew = List<Text>(), habits = List<Habit>()
  for row in table_under("Habits", page) {
    crew.push(row[0])
    for cell in row[1..] {
      (from, some(to)) = cell.cut_text(" > ") else panic("{cell} isn't a habit")
      habits.push(Habit { painter: row[0], from, to })
    }
  }

  [_, before, _, after] = table_under("Scenery", page) else panic("the scenery needs four rows")
  count = page.cut_text("You have ").1 else panic("the scrapes aren't counted")
  scrapes = count.cut(' ').0.to_int() else panic("the count of scrapes isn't a number")
  Board { crew, habits, old_scenery: before[1..], new_scenery: after[1..], scrapes }
}

// All that `outcome` takes for granted. A real player only knows it if the game says so.
pub const rules = """
  Each painter came through once, one after another, and repainted every flat that they have a habit
  for. A painter gives a flat one coat at most, but later painters may paint over it. Find the order
  they came in, and you've found who painted the cake.
  """

pub fn Board.outcome(self, order: [Text]) -> Outcome {
  var outcome = Outcome {
    order,
    scenery: @old_scenery,
    beneath: List.filled(flats.size, "canvas"),
    painters: List.filled(flats.size, "nobody"),
  }

  for painter in order {
    var coats: List<Text> = List.filled(flats.size, ".")
    for flat in flats {
      found = copy outcome.scenery[flat]
      habit =
        @habits.first_where(habit => habit.painter == painter and habit.from == found) else continue
      coats[flat] = habit.to
      outcome.scenery[flat] = habit.to
      outcome.beneath[flat] = found
      outcome.painters[flat] = painter
    }

    outcome.turns.push(labeled(painter, coats))
  }

  outcome
}

pub fn Board.every_outcome(self) -> List<Outcome> {
  permutations(@crew).map(order => @outcome(order))
}

fn permutations(names: [Text]) -> List<List<Text>> {
  first = names.first() else return [[]]
  var found = List<List<Text>>()
  for rest in permutations(names[1..]) {
    for at in 0..=rest.size { found.push(rest[..at] + [first] + rest[at..]) }
  }

  found
}

// Whether these scrapes, beginning with this flat, can leave one order whichever is true.
pub fn can_finish_from(flat: Int, fitting: [Outcome], scrapes: Int) -> Bool {
  scrapes > 0 and fitting.all(truth => {
    left = fitting.filter(other => other.beneath[flat] == truth.beneath[flat])
    left.size == 1 or flats.any(next => can_finish_from(next, left, scrapes - 1))
  })
}
