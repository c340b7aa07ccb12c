import ./charts
import ./dream
import ./orders { all_orders }
import ./reader { read_opening, unwrapped }
import ./typing { check_width, reply_to, spelled_out }

// The reply, with its line breaks and indents turned into single spaces.
fn Game.say(edit self, line: Str) -> Text { unwrapped(reply_to(edit self, line)) }

// slow/every_order.py does this for the whole year.
test "every order is played out, and only the true one wins" {
  set_time_limit(120s)
  number = each(1..=12)
  start = Game.new(number)
  for order in all_orders(start.mystery.evidence.crew) {
    var game = copy start
    reply = reply_to(edit game, spelled_out(order))
    expect reply.contains(charts.replay(order)) and reply.contains(dream.tell(order).join("\n"))
    expect game.is_toasted == (order == nights.all[number - 1].order)
    expect reply.contains("who painted the cake!") == game.is_toasted
  }
}

test "the toast goes to whoever painted the cake" {
  bakers = "Bram Pim Hattie Pim Wendell Bram Bram Wendell Hattie Pim Hattie Wendell".words().list()
  number = each(1..=12)
  var game = Game.new(number)
  reply = game.say(spelled_out(nights.all[number - 1].order))
  expect reply.contains("To {bakers[number - 1]}, who painted the cake!")
  expect reply.ends_with("Type next for night {number + 1}, or quit.")
}

test "the opening fits the screen, and doesn't give the order away" {
  number = each(1..=nights.all.size)
  opening = Game.new(number).opening()
  check_width(opening)
  expect not opening.contains(spelled_out(nights.all[number - 1].order))
}

test "a wrong answer is told what's wrong with it" {
  var game = Game.new(1)
  expect game.say("obip")
    .ends_with("The real one had a carousel on flat 1, a moon on flat 2 and a cake on flat 4.")
  expect game.say("ibpo").ends_with("The difference is under the paint, so scrape a flat.")
  _ = game.say("scrape cake")
  expect game.say("ibpo").contains("You found a moon beneath flat 4, and this order doesn't")
  expect game.say("ipbo").contains("that's the order! The stage manager")
}

test "a lucky answer wins, and is told that it was early" {
  var game = Game.new(1)
  expect game.say("ipbo").contains("You named it before your scrapes had proved it.")
}

test "only a scrape that shows something costs one" {
  var game = Game.new(1)
  expect game.say("scrape 1")
    .starts_with("You scrape a corner of the carousel on flat 1, and find a desk.")
  expect game.say("scrape 1") == "You've scraped flat 1, and found a desk."
  expect game.say("scrape 9") == "Scrape which flat? Give one number from 1 to 5."
  expect game.say("scrape 2").starts_with("The stage manager catches your wrist.")
  expect game.say("look").ends_with("You have 1 scrape left.")
  expect game.say("scrape 4").ends_with("You have 0 scrapes left.")
  expect game.say("scrape 2").starts_with("You have no scrapes left")
}

test "a slip in an answer is explained" {
  var game = Game.new(1)
  expect game.say("pim") == "Name the whole crew on one line. You left out Bram, Ines and Odile."
  expect game.say("pim pim") == "Pim only came through once."
  expect game.say("tansy")
    == "Tansy had the night off. Tonight's crew are Bram, Ines, Odile and Pim."
  expect game.say("greta")
    == "Greta had the night off. Tonight's crew are Bram, Ines, Odile and Pim."
  expect game.respond("") is none
}

test "a sentence isn't taken for painters' initials" {
  var game = Game.new(1)
  expect game.say(each("who painted the cake", "how do I play", "I give up", "hi"))
    == "That isn't a command or an order. Type help to see what is."
  expect game.say("Bram, who is always hungry").starts_with("One of those names isn't a painter's.")
}

test "any line gets a reply that fits the screen, or none" (number: NightNumber, line: Text) {
  var game = Game.new(number)
  if game.respond(line) is some(reply) { check_width(reply) }
}

test "hints point to a flat, and then give the order away a turn at a time" {
  var game = Game.new(1)
  expect game.say("hint").ends_with("They disagree about what's beneath flat 4.")
  _ = game.say("scrape 4")
  expect game.say("hint") == "Only one order fits now. First came Ines."
  expect game.say("hint") == "Only one order fits now. First came Ines, then Pim."
}

test "following the hints wins every night" {
  var game = Game.new(each(1..=nights.all.size))
  while game.say("hint").cut_text("beneath flat ").1 is some(flat) {
    expect game.say("scrape {flat}").starts_with("You scrape")
  }

  for _ in 0..6 { _ = game.say("hint") }
  order = game.say("hint").cut_text("First came ").1 else panic("no order was hinted")
  expect game.say(order).contains("that's the order! The stage manager")
}

test "a flat goes by either of its pictures, unless another flat shows the same one" {
  start = Game.new(each(1..=nights.all.size))
  scenery = start.mystery.evidence.scenery
  for flat in Flat.all {
    var by_number = copy start, by_old = copy start, by_new = copy start
    reply = by_number.say("scrape {flat.number()}")
    expect by_old.say("scrape {flat.old_picture.noun}") == reply

    shown = scenery[Int(flat)]
    if scenery.count(picture => picture == shown) == 1 {
      expect by_new.say("scrape {shown.noun}") == reply
    } else {
      expect by_new.say("scrape {shown.noun}")
        == "More than one flat shows a {shown.noun}. Give its number."
      expect by_new == start
    }
  }
}

test "help repeats the rules and the instructions, whose example is read as an order" {
  var game = Game.new(each(1..=nights.all.size))
  opening = read_opening(game.opening())
  expect game.respond("help") == "{opening.rules}\n\n{opening.instructions}"
  expect game.say(opening.example_order()).starts_with("The crew shut their eyes")
  expect not game.is_toasted and not game.is_over
}

type Move = scrape_desk | scrape_paper | scrape_examiner | hint | guess | win | next | nonsense

fn Game.line_for(self, move: Move) -> Text {
  match move {
    :scrape_desk => "scrape 1"
    :scrape_paper => "scrape 4"
    :scrape_examiner => "scrape 5"
    :hint => "hint"
    :guess => spelled_out(@mystery.evidence.crew)
    :win => spelled_out(nights.all[@number - 1].order)
    :next => "next"
    :nonsense => "night owl"
  }
}

test "a night opens the same whatever came before" (
  start: NightNumber,
  moves: List<Move>,
  other: NightNumber,
  chosen: ScrapeCount?,
) {
  var game = Game.new(start, chosen)
  for move in moves {
    _ = game.say(game.line_for(move))
    if game.is_over { return }
  }

  tonight = game.number
  (line, number) = each(("night {other}", other), ("night {tonight}", tonight))
  expect game.respond(line) == Game.new(number, chosen).opening()
  expect game == Game.new(number, chosen)
}

test "a night that needs more than the chosen count gets just enough, and the next one doesn't" {
  var game = Game.new(2, 1)
  expect game.say("look").ends_with("You have 1 scrape left.")
  expect game.say("next").contains("You have 2 scrapes left.")
  expect game.say("next").contains("You have 1 scrape left.")
  expect game.say("night 340").contains("You have 2 scrapes left.")
  expect game.say("next").contains("You have 3 scrapes left.")
  expect game.say("night 1").contains("You have 1 scrape left.")
}

test "five scrapes look beneath every flat" {
  var game = Game.new(each(1..=nights.all.size), 5)
  for flat in 1..=5 { expect game.say("scrape {flat}").starts_with("You scrape") }
  expect game.say("look").ends_with("You have 0 scrapes left.")
}

test "next opens the following night, until there's none" {
  var game = Game.new(364)
  _ = game.say("scrape 1")
  expect game.respond("next") == Game.new(365).opening()
  expect game == Game.new(365)

  _ = game.say("scrape 1")
  before = copy game
  expect game.say("next") == "This is the last night."
  expect game.say("night 366") == "Which night? Give one number from 1 to 365."
  expect game == before
}

test "after the toast, a line that doesn't lead anywhere gets its last line again" {
  var game = Game.new(1)
  _ = game.say("ipbo")
  toasted = copy game
  line = each("look", "hint", "help", "scrape 4", "scrape 9", "ipbo", "obip", "pim", "tansy", "hi")
  expect game.say(line) == "Type next for night 2, or quit."
  expect game.say("scrape -1") == "Type next for night 2, or quit."
  expect game.say("night 0") == "Which night? Give one number from 1 to 365."
  expect game.respond("the") is none
  expect game == toasted and not game.is_over

  expect game.say(each("quit", "q", "exit")) == "Good night."
  expect game.is_over
}
