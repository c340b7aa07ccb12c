// Plays every night, and compares what's printed with what a reader works out from the opening.
import ./crew { Picture, habit }
import ./game { Game }
import ./nights
import ./reader {
  Board, Habit, Outcome, flats, labeled, laid_out, paragraphs, read_opening, unwrapped,
  with_article,
}
import ./typing { reply_to }

// A game in progress, beside what its player should have seen.
data Sitting {
  number: Int,
  game: Game,
  board: Board,
  truth: Outcome,
  fitting: List<Outcome>,
  scraped: List<Int> = [],
}

fn sit_down(number: Int, chosen_scrapes: Int? = none) -> Sitting {
  game = Game.new(number, chosen_scrapes)
  board = reader.read_board(game.opening())
  truth = board.outcome(nights.all[number - 1].order.map(painter => "{painter.title()}"))
  fitting = board.every_outcome().filter(outcome => outcome.scenery == board.new_scenery)
  Sitting { number, game, board, truth, fitting }
}

const scenes: List<Text> = [
  "The sleeper sits down at _.",
  "High on the wall, _ counts off the minutes.",
  "The questions are chalked on _.",
  "The sleeper turns over _ and begins.",
  "Down the aisle comes _, looking for cheats.",
]

// Each flat has a line that says what it shows, and an indented one if it was repainted.
fn check_dream(dream: Str, outcome: Outcome) {
  var expected = List<Text>()
  for flat, scene in scenes {
    expected.push(scene.replace("_", with_article(outcome.scenery[flat])))
    if outcome.painters[flat] != "nobody" { expected.push("(mishap)") }
  }

  expected.push(match outcome.scenery.count(noun => noun == "cake") {
    0 => "There is no cake. The sleeper wakes with a feeling that someone forgot."
    1 => "Then everybody sings, and the sleeper wakes with crumbs on the pillow."
    cakes => "With {cakes} cakes to blow out, the sleeper wakes {cakes} years older."
  })

  expect dream.lines().map(line => if line.starts_with("    ") { "(mishap)" } else { "{line}" })
    == expected
}

fn Sitting.objection(self, guess: Outcome) -> Text {
  wrong = flats.filter(flat => guess.scenery[flat] != @truth.scenery[flat])
  if not wrong.is_empty() {
    var text = "That isn't the dream the sleeper had. The real one had"
    for at, flat in wrong {
      joiner = if at == 0 { "" } else if at == wrong.size - 1 { " and" } else { "," }
      text.add("{joiner} {with_article(@truth.scenery[flat])} on flat {flat + 1}")
    }

    return "{text}."
  }

  if @scraped.first_where(flat => guess.beneath[flat] != @truth.beneath[flat]) is some(flat) {
    return "It's the right dream with the wrong paint underneath. You found "
      + "{with_article(@truth.beneath[flat])} beneath flat {flat + 1}, and this order doesn't leave that there."
  }

  "It's the right dream, and fits all you've seen so far, but so does another order, and that's "
    + "the one they came in. The difference is under the paint, so scrape a flat."
}

fn Sitting.check_answer(self, guess: Outcome) {
  var game = copy @game
  reply = paragraphs(reply_to(edit game, guess.order.join(" ")))
  replay = [labeled("Old", @board.old_scenery)] + guess.turns + [labeled("Result", guess.scenery)]
  expect reply[0] == "The crew shut their eyes and go through it again."
  expect reply[1] == laid_out(replay)
  expect reply[2] == "The curtain rises."
  check_dream(reply[3], guess)

  expect game.is_toasted == (guess.order == @truth.order)
  expect game.is_over == (game.is_toasted and @number == 365)
  ending = reply[4..].map(paragraph => unwrapped(paragraph))
  if game.is_toasted { @check_toast(ending) } else { expect ending == [@objection(guess)] }
}

fn Sitting.check_toast(self, ending: [Text]) {
  luck = if @fitting.size > 1 { " You named it before your scrapes had proved it." } else { "" }
  expect ending[0] == "That's the dream, and that's the order!{luck}"

  baker = @truth.painters[@truth.scenery.find("cake") else panic("there's no cake")]
  expect ending[2].starts_with("\"To {baker}, who painted the cake!")
  expect ending[3].starts_with("{baker} ")
  if @number < 365 {
    expect ending[4..] == ["Type next for night {@number + 1}, or quit."]
  } else {
    expect ending[4..] == ["That was the last case. Sleep well."]
  }
}

fn Sitting.scenery_table(self) -> Text {
  beneath: List<Text> =
    flats.map(flat => if @scraped.has(flat) { @truth.beneath[flat] } else { "?" })
  laid_out([
    ["Flat", "1", "2", "3", "4", "5"],
    labeled("Old", @board.old_scenery),
    labeled("Beneath", beneath),
    labeled("New", @truth.scenery),
  ])
}

fn Sitting.scrapes_left(self) -> Int { @board.scrapes - @scraped.size }

fn Sitting.scrapes_line(self) -> Text {
  if @scrapes_left() == 1 {
    "You have 1 scrape left."
  } else {
    "You have {@scrapes_left()} scrapes left."
  }
}

fn Sitting.check_look(self) {
  var game = copy @game
  habits = read_opening(game.opening()).habits
  expect paragraphs(reply_to(edit game, "look"))
    == [habits, "Scenery\n{@scenery_table()}", @scrapes_line()]
}

// Whether a scrape is allowed depends on what fits, and not on the truth, so it gives nothing away.
fn Sitting.may_scrape(self, flat: Int) -> Bool {
  not @scraped.has(flat) and reader.can_finish_from(flat, @fitting, @scrapes_left())
}

fn Sitting.check_hints(self) {
  var game = copy @game
  if @fitting.size > 1 {
    useful = flats.filter(flat => {
      @may_scrape(flat) and @fitting.any(other => other.beneath[flat] != @fitting[0].beneath[flat])
    })

    hint = reply_to(edit game, "hint")
    expect useful.any(flat => {
      hint == "Several orders still fit. They disagree about what's beneath flat {flat + 1}."
    })

    expect reply_to(edit game, "hint") == hint
    return
  }

  for turns in 1..=@truth.order.size + 1 {
    known = @truth.order.first_items(turns).join(", then ")
    expect paragraphs(reply_to(edit game, "hint")).map(hint => unwrapped(hint))
      == ["Only one order fits now. First came {known}."]
  }
}

// Returns the sitting after the scrape, or none if it was refused.
fn Sitting.check_scrape(self, flat: Int) -> Sitting? {
  var next = copy self
  reply = paragraphs(reply_to(edit next.game, "scrape {flat + 1}"))
  found = with_article(@truth.beneath[flat])
  if @may_scrape(flat) {
    next.scraped.push(flat)
    next.fitting.retain(other => other.beneath[flat] == @truth.beneath[flat])
    expect unwrapped(reply[0])
      == "You scrape a corner of the {@truth.scenery[flat]} on flat {flat + 1}, and find {found}."
    expect reply[1..] == [next.scenery_table(), next.scrapes_line()]
    return next
  }

  refusal: Text = if @scraped.has(flat) {
    "You've scraped flat {flat + 1}, and found {found}."
  } else if @scrapes_left() == 0 {
    "You have no scrapes left, and need none: only one order fits what you've seen."
  } else {
    "The stage manager catches your wrist. \"Not that one, or you could run out of scrapes with "
      + "more than one order still in the running.\" You keep the scrape."
  }

  expect reply.map(paragraph => unwrapped(paragraph)) == [refusal]
  next.check_look()
  none
}

// Tries every command here, and after every series of scrapes that can follow.
fn Sitting.explore(self, guesses: [Outcome]) {
  @check_look()
  @check_hints()
  for guess in guesses { @check_answer(guess) }

  after = flats.filter_map(flat => @check_scrape(flat))
  if after.is_empty() { expect @fitting == [@truth] }
  for next in after { next.explore(guesses) }
}

test "the opening shows the painters who came, all of their habits, and the scenery they made" {
  number = each(1..=nights.all.size)
  night = nights.all[number - 1]
  sitting = sit_down(number)
  board = sitting.board
  expect board.crew == sitting.truth.order.sorted()
  expect board.old_scenery == ["desk", "clock", "blackboard", "exam paper", "examiner"]
  expect board.new_scenery == sitting.truth.scenery
  expect board.scrapes == night.usual_scrapes

  var habits = List<Habit>()
  for painter in night.order.sorted_by(painter => painter.title()) {
    for from in Picture.all {
      to = habit(painter, from) else continue
      habits.push(Habit { painter: painter.title(), from: from.noun, to: to.noun })
    }
  }

  expect board.habits == habits

  opening = read_opening(sitting.game.opening())
  roll_call = unwrapped(opening.roll_call).trim_prefix("On shift tonight: ")
  expect roll_call.split_text("; ").map(entry => "{entry.cut(',').0}") == board.crew
}

test "every opening, and help, gives the rules that the reader plays by" {
  var game = Game.new(each(1..=nights.all.size))
  expect unwrapped(read_opening(game.opening()).rules) == unwrapped(reader.rules)
  expect unwrapped(paragraphs(reply_to(edit game, "help"))[0]) == unwrapped(reader.rules)
}

test "on nights 1 to 12, hints, scrapes and answers get the replies that the reader expects" {
  set_time_limit(120s)
  sitting = sit_down(each(1..=12))
  sitting.explore(sitting.board.every_outcome())
}

// A large crew has too many orders to try after every scrape, so this tries all that fit the
// scenery, and two more.
test "on later nights, hints, scrapes and near misses get the replies that the reader expects" {
  set_time_limit(120s)
  sitting = sit_down(each(13..=nights.all.size))
  others = [sitting.board.crew, sitting.truth.order.reversed()]
  sitting.explore(sitting.fitting + others.map(order => sitting.board.outcome(order)))
}

test "an opening shows the chosen count, or the fewest that are enough and why" {
  set_time_limit(120s)
  number = each(1..=nights.all.size)
  var usual = sit_down(number)
  usual_help = usual.game.respond("help")
  expect not usual.game.opening().contains("You asked")
  for chosen in 1..=5 {
    var count = chosen
    while not flats.any(flat => reader.can_finish_from(flat, usual.fitting, count)) { count += 1 }

    expected = Sitting { ..usual, board: Board { ..usual.board, scrapes: count } }
    var told = expected.scrapes_line()
    if count != chosen {
      told.add("\n\nYou asked for {chosen}, but this night may need {count}.")
    }

    var game = Game.new(number, chosen)
    expect game.opening() == usual.game.opening().replace(usual.scrapes_line(), told)
    expect game.respond("help") == usual_help
  }
}

test "with a chosen count, hints, scrapes and answers get the replies that the reader expects" {
  set_time_limit(120s)
  sitting = sit_down(each(1..=nights.all.size), each(1..=5))
  sitting.explore(sitting.fitting)
}
