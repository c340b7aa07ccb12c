// One sitting of the game. It takes the player's lines, and returns what to print.
import ./charts
import ./commands { Command, Mistake }
import ./crew { Person, people }
import ./dream
import ./layout { listed, page, prose }
import ./mystery { Mystery, Refusal, Scrape }
import ./nights { NightNumber }
import ./orders { Order, has_no_repeats, is_order_of }
import ./roster { ScrapeCount }
import ./stage { Flat, cake_painter, made_a_cake, paint, picture_after }
import ./story

pub type Game {
  number: NightNumber,
  chosen_scrapes: ScrapeCount?,  // This lasts for the sitting.
  starting_scrapes: Size,        // Tonight's count, before any were spent.
  mystery: Mystery,
  turns_hinted: Size = 0,
  pub readonly is_toasted: Bool = false,
  pub readonly is_over: Bool = false,
}
  claim @mystery.truth() == nights.all[@number - 1].order
  claim @turns_hinted <= @mystery.truth().size

  // Each of tonight's scrapes is either spent or left. None is lost, and none is carried over.
  claim @starting_scrapes == nights.all[@number - 1].starting_scrapes(@chosen_scrapes)
  claim @mystery.scrapes_left + @mystery.evidence.scrapes.size == @starting_scrapes

  // No single scrape settles any night after the twelfth.
  claim if @number > 12 and @mystery.evidence.scrapes.size <= 1 { not @mystery.is_settled() }
  claim if @number > 12 and @mystery.evidence.scrapes.is_empty() { @mystery.outlasts_any_scrape() }

pub fn Game.new(number: NightNumber, chosen_scrapes: ScrapeCount? = none) -> Game {
  claim result.number == number and not result.is_over and result.turns_hinted == 0
  claim not result.is_toasted and result.mystery.evidence.scrapes.is_empty()
  claim result.chosen_scrapes == chosen_scrapes

  // A night gives the count that was chosen, unless that's less than the usual without its spare.
  spec usual = nights.all[number - 1].usual_scrapes
  claim result.mystery.scrapes_left == match chosen_scrapes {
    none => usual
    some(count) => if count >= usual - 1 { count } else { usual - 1 }
  }

  night = nights.all[number - 1]
  starting_scrapes = night.starting_scrapes(chosen_scrapes)
  mystery = Mystery.open(night.order, starting_scrapes) catch e { panic("a night is unfair: {e}") }
  if number > nights.first_twelve.size and not mystery.outlasts_any_scrape() {
    panic("one scrape would settle night {number}")
  }

  Game { number, chosen_scrapes, starting_scrapes, mystery }
}

pub fn Game.opening(self) -> Text {
  // A player who didn't get the count that they chose is told both numbers, straight after the
  // board. For anyone else, nothing comes between the board and the instructions.
  spec given = @mystery.scrapes_left + @mystery.evidence.scrapes.size
  claim if @chosen_scrapes is some(asked) and asked != given {
    notice = "You asked for {asked}, but this night may need {given}."
    result.ends_with("{@board()}\n\n{notice}\n\n{@instructions()}")
  } else {
    result.ends_with("{@board()}\n\n{@instructions()}")
  }

  var paragraphs: List<Text> = [
    "WHO PAINTED THE CAKE\nNight {@number} of {nights.all.size}",
    prose(story.premise),
    prose(story.roll_call(@mystery.evidence.crew)),
    prose(story.rules),
    @board(),
  ]

  if @chosen_scrapes is some(chosen) and chosen < @starting_scrapes {
    paragraphs.push("You asked for {chosen}, but this night may need {@starting_scrapes}.")
  }

  paragraphs.push(@instructions())
  page(paragraphs)
}

// Returns none for a blank line.
pub fn Game.respond(edit self, line: Str) -> Text? {
  // A line opens a night, or makes one move in this one, or changes nothing.
  claim if commands.parse(line, old @mystery.evidence) returns some(command) {
    match (old self).destination(command) {
      // A night that's opened is just as it would be in a new sitting with the same choice.
      some(number) => {
        fresh = Game.new(number, old @chosen_scrapes)
        identical(self, fresh) and result == fresh.opening()
      }
      none => is_next_move(command, old self, self)
    }
  } else {
    identical(self, old self)
  }

  // The toast only ever goes to the painter who really made the cake.
  claim before story.toast(painter) { made_a_cake(painter, (old @mystery).truth()) }

  command = commands.parse(line, @mystery.evidence) catch e {
    return if @is_toasted and e is not :unknown_night { @way_on() } else { prose(@correction(e)) }
  }

  match try command {
    :night(number) => @open(number)
    :next if @is_last_night() => "This is the last night."
    :next => @open(@number + 1)
    :quit => {
      @is_over = true
      if @is_toasted { "Good night." } else { "The crew drink to persons unknown. Good night." }
    }
    _ if @is_toasted => @way_on()
    :scrape(flat) => @scrape(flat)
    :answer(order) => @answer(order)
    :look => @board()
    :hint => prose(@hint())
    :help => page([prose(story.rules), @instructions()])
  }
}

// The night that this command opens, if any.
spec fn Game.destination(self, command: Command) -> Int? {
  match command {
    :night(number) => number
    :next if @number < 365 => @number + 1
    else => none
  }
}

// What a command may do if it doesn't open a night.
spec fn is_next_move(command: Command, before: Game, after: Game) -> Bool {
  if command is :quit { return identical(after, Game { ..before, is_over: true }) }
  if before.is_toasted { return identical(after, before) }
  match command {
    // Just the true order is toasted, and that only ends the game on the last night.
    :answer(order) if order == before.mystery.truth() => identical(after, Game {
      ..before,
      is_toasted: true,
      is_over: before.is_over or before.number == 365,
    })
    :scrape(flat) => identical(after, Game { ..before, mystery: after.mystery })
      and is_scraped_or_refused(flat, before.mystery, after.mystery)
    :hint => identical(after, Game { ..before, turns_hinted: after.turns_hinted })
    else => identical(after, before)
  }
}

fn Game.is_last_night(self) -> Bool { @number == nights.all.size }

// The whole game is replaced, so only the chosen count can carry over.
fn Game.open(edit self, number: NightNumber) -> Text {
  self = Game.new(number, @chosen_scrapes)
  @opening()
}

fn Game.board(self) -> Text {
  claim result.ends_with(@scrapes_left())

  page([
    "Habits (who turns what into what)\n{charts.habits(@mystery.evidence.crew)}",
    "Scenery\n{charts.flats(@mystery.evidence)}",
    @scrapes_left(),
  ])
}

fn Game.scrapes_left(self) -> Text {
  // The count that's shown is the one that scrapes are allowed by, and taken from.
  spec count = @mystery.scrapes_left
  spec noun = if count == 1 { "scrape" } else { "scrapes" }
  claim result == "You have {count.with_commas()} {noun} left."

  "You have {@mystery.scrapes_left.with_noun("scrape", "scrapes")} left."
}

fn Game.instructions(self) -> Text {
  example = @mystery.evidence.crew.map(painter => painter.title()).join(" ")
  """
    Type a line:
      scrape 2    to see what's just beneath the top coat of flat 2
      {example}
                  to name an order, first to last (initials will do)
      look        to see the habits and the scenery again
      next        to go on to the next night
      night 40    to go to any night, from 1 to {nights.all.size}
      hint, help, quit
    """
}

spec fn is_scraped_or_refused(flat: Flat, before: Mystery, after: Mystery) -> Bool {
  if before.allows(flat) {
    seen = Scrape { flat, beneath: paint(flat, before.truth()).beneath }
    after.evidence.scrapes == before.evidence.scrapes + [seen]
      and after.scrapes_left == before.scrapes_left - 1
  } else {
    identical(after, before)
  }
}

fn Game.scrape(edit self, flat: Flat) -> Text {
  claim if (old @mystery).allows(flat) { result.ends_with(@scrapes_left()) }

  seen = @mystery.scrape(flat) catch e { return prose(refusal_text(e)) }
  top = @mystery.evidence.scenery[Int(flat)]
  page([
    prose("You scrape a corner of the {top.noun} on flat {flat.number()}, and find {found(seen)}."),
    charts.flats(@mystery.evidence),
    @scrapes_left(),
  ])
}

fn found(seen: Scrape) -> Str { seen.beneath?.with_article else "bare canvas" }

fn refusal_text(refusal: Refusal) -> Text {
  match refusal {
    :already_scraped(seen) => "You've scraped flat {seen.flat.number()}, and found {found(seen)}."
    :none_left => "You have no scrapes left, and need none: only one order fits what you've seen."
    :too_few_would_be_left => """
      The stage manager catches your wrist. "Not that one, or you could run out of scrapes with more
      than one order still in the running." You keep the scrape.
      """
  }
}

// Points to a flat while several orders fit. After that, each hint gives away one more turn.
fn Game.hint(edit self) -> Text {
  claim if @mystery.is_settled() {
    first = @mystery.truth()[..@turns_hinted]
    @turns_hinted == min(old @turns_hinted + 1, @mystery.truth().size)
      and result.ends_with("First came {first.map(painter => painter.title()).join(", then ")}.")
  } else {
    @turns_hinted == old @turns_hinted
      and @mystery.advice() is some(flat)
      and result.ends_with("beneath flat {1 + Int(flat)}.")
  }

  if @mystery.advice() is some(flat) {
    return "Several orders still fit. They disagree about what's beneath flat {flat.number()}."
  }

  if @turns_hinted < @mystery.evidence.crew.size { @turns_hinted += 1 }
  known = @mystery.first_turns(@turns_hinted).map(painter => painter.title()).join(", then ")
  "Only one order fits now. First came {known}."
}

// Every answer is played out in the same way, before the player hears whether it's right.
fn Game.answer(edit self, order: Order) -> Text {
  proved require is_order_of(order, @mystery.evidence.crew)
  claim result.starts_with(played_out(order))

  performance = played_out(order)
  if @objection(order) is some(objection) { return page([performance, prose(objection)]) }

  @is_toasted = true
  if @is_last_night() { @is_over = true }
  page([performance, @ending(order)])
}

// Why the order is wrong, or none if it's right.
fn Game.objection(self, order: Order) -> Text? {
  claim (result is none) == (order == @mystery.truth())

  // If a scrape rules the order out, the player is told what's really beneath that flat.
  claim if @mystery.judge(order) is :against(seen) {
    real = paint(seen.flat, @mystery.truth()).beneath?.with_article else "bare canvas"
    result is some(text) and text.contains("found {real} beneath flat {1 + Int(seen.flat)},")
  }

  // If it makes another dream, the player is told of every flat that it gets wrong.
  claim if @mystery.judge(order) is :other_scenery {
    result is some(text) and text.ends_with("had {listed(@differences(order))}.")
  }

  match @mystery.judge(order) {
    :right => none
    :other_scenery =>
      "That isn't the dream the sleeper had. The real one had {listed(@differences(order))}."
    :against(seen) => """
      It's the right dream with the wrong paint underneath.
      You found {found(seen)} beneath flat {seen.flat.number()},
      and this order doesn't leave that there.
      """
    :lookalike => """
      It's the right dream, and fits all you've seen so far, but so does another order, and that's
      the one they came in. The difference is under the paint, so scrape a flat.
      """
  }
}

// This isn't a method, so it can't know which order is the true one.
fn played_out(order: Order) -> Text {
  proved require has_no_repeats(order)

  page([
    "The crew shut their eyes and go through it again.",
    charts.replay(order),
    "The curtain rises.",
    dream.tell(order).join("\n"),
  ])
}

// What was really on each flat that this order gets wrong.
fn Game.differences(self, order: Order) -> List<Text> {
  spec truth = @mystery.truth()
  claim result
    == Flat.all
      .filter(flat => picture_after(flat, order) != picture_after(flat, truth))
      .map(flat => "{picture_after(flat, truth).with_article} on flat {1 + Int(flat)}")

  made = stage.scenery(order)
  real = @mystery.evidence.scenery
  wrong = Flat.all.filter(flat => made[Int(flat)] != real[Int(flat)])
  wrong.map(flat => "{real[Int(flat)].with_article} on flat {flat.number()}")
}

fn Game.ending(self, order: Order) -> Text {
  painter = cake_painter(order) else panic("every night has exactly one cake")
  luck = if @mystery.is_settled() { "" } else { " You named it before your scrapes had proved it." }
  paragraphs =
    ["That's the dream, and that's the order!{luck}"] + story.toast(painter) + [@way_on()]
  page(paragraphs.map(paragraph => prose(paragraph)))
}

// The toast's last line.
fn Game.way_on(self) -> Text {
  if @is_last_night() {
    "That was the last case. Sleep well."
  } else {
    "Type next for night {@number + 1}, or quit."
  }
}

fn Game.correction(self, mistake: Mistake) -> Text {
  crew = names(people(@mystery.evidence.crew))
  match mistake {
    :unknown_command => "That isn't a command or an order. Type help to see what is."
    :unknown_night => "Which night? Give one number from 1 to {nights.all.size}."
    :unknown_flat => "Scrape which flat? Give one number from 1 to {Flat.all.size}."
    :several_flats(picture) => "More than one flat shows {picture.with_article}. Give its number."
    :unknown_painter => "One of those names isn't a painter's. Tonight's crew are {crew}."
    :not_on_shift(person) => "{person.title} had the night off. Tonight's crew are {crew}."
    :named_twice(person) => "{person.title} only came through once."
    :left_out(painters) => "Name the whole crew on one line. You left out {names(painters)}."
  }
}

fn names(painters: [Person]) -> Text { listed(painters.map(person => "{person.title}")) }
