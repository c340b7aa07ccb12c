// Helpers for tests that type lines into the game.
import ./crew { Painter }
import ./game { Game }

// The order as a player would type it, in full names.
pub fn spelled_out(order: [Painter]) -> Text { order.map(painter => painter.title()).join(" ") }

// The 78 is the owner's, and isn't taken from the game, so that a change to the game's is noticed.
pub fn check_width(shown: Str) {
  for line in shown.lines() { expect line.size <= 78 }
}

// Expects a reply that fits the screen, and returns it.
pub fn reply_to(edit game: Game, line: Str) -> Text {
  reply = game.respond(line) else panic("there was no reply")
  check_width(reply)
  reply
}
