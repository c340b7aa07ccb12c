import cli
import io
import ./game { Game }
import ./nights { NightNumber }
import ./roster { ScrapeCount }

// Who Painted the Cake: work out the order in which a dream's scene painters came through.
data Options {
  night: NightNumber = 1,  // the case to play, from 1 to 365
  scrapes: ScrapeCount?,   // scrapes for each night, from 1 to 5 (more if a night needs them)
}

Options is cli.Cli { night as "NIGHT", scrapes as "--scrapes N" }

fn main() -> u8 {
  options = cli.read<Options>("cake", reject_repeats: true) catch e { return cli.report(e) }
  play(Game.new(options.night, options.scrapes)) catch e { return io.report(1, "cake: {e}") }
  0
}

// Plays until the last night is solved, the player quits or the input ends.
fn play(take game: Game) {
  Console.print("{game.opening()}\n")
  var input = io.stdin()
  while not game.is_over {
    line = input.read_line() else return
    if game.respond(line.utf8_lossy()) is some(reply) { Console.print("\n{reply}\n") }
  }
}
