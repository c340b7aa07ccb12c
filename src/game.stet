// One sitting of the game: its state, and what each line does to it. The wording is in
// replies.stet.
import ./commands { Command, Mistake }
import ./mystery { Evidence, Mystery, Scrape }
import ./nights { NightNumber }
import ./orders { Order, is_order_of }
import ./replies { Hint, RaisedCount }
import ./roster { ScrapeCount }
import ./stage { Flat, made_a_cake, paint }
import ./story

pub type Game {
  number: NightNumber,
  chosen_scrapes: ScrapeCount?,  // This lasts for the sitting.
  starting_scrapes: Size,        // Tonight's count, before any were spent.
  mystery: Mystery,
  turns_hinted: Size = 0,
  pub readonly is_toasted: Bool = false,
  pub readonly is_over: Bool = false,
}
  claim @mystery.truth() == nights.all[@number - 1].order
  claim @turns_hinted <= @mystery.truth().size

  // Each of tonight's scrapes is either spent or left. None is lost, and none is carried over.
  claim @starting_scrapes == nights.all[@number - 1].starting_scrapes(@chosen_scrapes)
  claim @mystery.scrapes_left + @mystery.evidence.scrapes.size == @starting_scrapes

  // No single scrape settles any night after the twelfth.
  claim if @number > 12 and @mystery.evidence.scrapes.size <= 1 { not @mystery.is_settled() }
  claim if @number > 12 and @mystery.evidence.scrapes.is_empty() { @mystery.outlasts_any_scrape() }

pub fn Game.new(number: NightNumber, chosen_scrapes: ScrapeCount? = none) -> Game {
  claim result.number == number and not result.is_over and result.turns_hinted == 0
  claim not result.is_toasted and result.mystery.evidence.scrapes.is_empty()
  claim result.chosen_scrapes == chosen_scrapes

  // A night gives the count that was chosen, unless that's less than the usual without its spare.
  spec usual = nights.all[number - 1].usual_scrapes
  claim result.mystery.scrapes_left == match chosen_scrapes {
    none => usual
    some(count) => if count >= usual - 1 { count } else { usual - 1 }
  }

  night = nights.all[number - 1]
  starting_scrapes = night.starting_scrapes(chosen_scrapes)
  mystery = Mystery.open(night.order, starting_scrapes) catch e { panic("a night is unfair: {e}") }
  if number > nights.first_twelve.size and not mystery.outlasts_any_scrape() {
    panic("one scrape would settle night {number}")
  }

  Game { number, chosen_scrapes, starting_scrapes, mystery }
}

pub fn Game.opening(self) -> Text {
  // A player who didn't get the count that they chose is told both numbers, straight after the
  // board. For anyone else, nothing comes between the board and the instructions.
  spec crew = @mystery.evidence.crew
  spec given = @mystery.scrapes_left + @mystery.evidence.scrapes.size
  claim if @chosen_scrapes is some(asked) and asked != given {
    notice = "You asked for {asked}, but this night may need {given}."
    result.ends_with("{replies.board(@mystery)}\n\n{notice}\n\n{replies.instructions(crew)}")
  } else {
    result.ends_with("{replies.board(@mystery)}\n\n{replies.instructions(crew)}")
  }

  replies.opening(@number, @mystery, @raised_count())
}

fn Game.raised_count(self) -> RaisedCount? {
  asked = try @chosen_scrapes
  if asked < @starting_scrapes { RaisedCount { asked, given: @starting_scrapes } } else { none }
}

// Returns none for a blank line.
pub fn Game.respond(edit self, line: Str) -> Text? {
  // A line opens a night, or makes one move in this one, or changes nothing.
  claim if commands.parse(line, old @mystery.evidence) returns some(command) {
    match (old self).destination(command) {
      // A night that's opened is just as it would be in a new sitting with the same choice.
      some(number) => {
        fresh = Game.new(number, old @chosen_scrapes)
        identical(self, fresh) and result == fresh.opening()
      }
      none => is_next_move(command, old self, self)
    }
  } else {
    identical(self, old self)
  }

  // The toast only ever goes to the painter who really made the cake.
  claim before story.toast(painter) { made_a_cake(painter, (old @mystery).truth()) }

  request = try read_request(line, @mystery.evidence)
  if @is_toasted and not is_about_leaving(request) { return replies.way_on(@number) }

  match request {
    :command(command) => @carry_out(command)
    :mistake(mistake) => replies.correction(mistake, @mystery.evidence.crew)
  }
}

// What a line asks for, or why that isn't clear.
type Request = command(Command) | mistake(Mistake)

fn read_request(line: Str, evidence: Evidence) -> Request? {
  command = commands.parse(line, evidence) catch e { return :mistake(e) }
  :command(try command)
}

// After the toast, all that's left to do is leave the night. Someone who mistypes `night` is trying
// to, so they're told what was wrong and not just pointed to `next`.
fn is_about_leaving(request: Request) -> Bool {
  request is :command(:night(_) | :next | :quit) | :mistake(:unknown_night)
}

fn Game.carry_out(edit self, command: Command) -> Text {
  proved require if command is :answer(order) { is_order_of(order, @mystery.evidence.crew) }

  match command {
    :night(number) => @open(number)
    :next if nights.is_last(@number) => replies.no_next_night
    :next => @open(@number + 1)
    :quit => {
      @is_over = true
      replies.farewell(@is_toasted)
    }
    :scrape(flat) => @scrape(flat)
    :answer(order) => @answer(order)
    :look => replies.board(@mystery)
    :hint => replies.hint(@hint())
    :help => replies.help(@mystery.evidence.crew)
  }
}

// The night that this command opens, if any.
spec fn Game.destination(self, command: Command) -> Int? {
  match command {
    :night(number) => number
    :next if @number < 365 => @number + 1
    else => none
  }
}

// What a command may do if it doesn't open a night.
spec fn is_next_move(command: Command, before: Game, after: Game) -> Bool {
  if command is :quit { return identical(after, Game { ..before, is_over: true }) }
  if before.is_toasted { return identical(after, before) }
  match command {
    // Just the true order is toasted, and that only ends the game on the last night.
    :answer(order) if order == before.mystery.truth() => identical(after, Game {
      ..before,
      is_toasted: true,
      is_over: before.is_over or before.number == 365,
    })
    :scrape(flat) => identical(after, Game { ..before, mystery: after.mystery })
      and is_scraped_or_refused(flat, before.mystery, after.mystery)
    :hint => identical(after, Game { ..before, turns_hinted: after.turns_hinted })
    else => identical(after, before)
  }
}

// The whole game is replaced, so only the chosen count can carry over.
fn Game.open(edit self, number: NightNumber) -> Text {
  self = Game.new(number, @chosen_scrapes)
  @opening()
}

spec fn is_scraped_or_refused(flat: Flat, before: Mystery, after: Mystery) -> Bool {
  if before.allows(flat) {
    seen = Scrape { flat, beneath: paint(flat, before.truth()).beneath }
    after.evidence.scrapes == before.evidence.scrapes + [seen]
      and after.scrapes_left == before.scrapes_left - 1
  } else {
    identical(after, before)
  }
}

fn Game.scrape(edit self, flat: Flat) -> Text {
  claim if (old @mystery).allows(flat) { result.ends_with(replies.scrapes_left(@mystery)) }

  seen = @mystery.scrape(flat) catch e { return replies.refused_scrape(e) }
  replies.scraped(seen, @mystery)
}

// Points to a flat while several orders fit. After that, each hint gives away one more turn.
fn Game.hint(edit self) -> Hint {
  claim if @mystery.is_settled() {
    @turns_hinted == min(old @turns_hinted + 1, @mystery.truth().size)
      and result is :first_turns(first)
      and first == @mystery.truth()[..@turns_hinted]
  } else {
    @turns_hinted == old @turns_hinted
      and @mystery.advice() is some(flat)
      and result == :worth_scraping(flat)
  }

  if @mystery.advice() is some(flat) { return :worth_scraping(flat) }

  if @turns_hinted < @mystery.evidence.crew.size { @turns_hinted += 1 }
  :first_turns(@mystery.first_turns(@turns_hinted))
}

fn Game.answer(edit self, order: Order) -> Text {
  proved require is_order_of(order, @mystery.evidence.crew)
  claim result.starts_with(replies.played_out(order))

  verdict = @mystery.judge(order)
  if verdict is :right {
    @is_toasted = true
    if nights.is_last(@number) { @is_over = true }
  }

  replies.answer(order, verdict, @mystery, @number)
}
