import cli
import io
import ./game { Game }
import ./layout { prose }
import ./nights { NightNumber }
import ./roster { ScrapeCount }

// Who Painted the Cake: work out the order that a dream's painters came in.
data Options {
  night: NightNumber = 1,  // the case to play, from 1 to 365
  scrapes: ScrapeCount?,   // scrapes for each night, from 1 to 5 (more if it needs them)
}

Options is cli.Cli { night as "NIGHT", scrapes as "--scrapes N" }

fn main() -> u8 {
  options = cli.read<Options>("cake", reject_repeats: true) catch e { return complain(e) }
  play(Game.new(options.night, options.scrapes)) catch e { return io.report(1, "cake: {e}") }
  0
}

// A complaint may repeat an argument, which can be of any length. One of up to about half the
// screen is sure to fit on a line, and beyond that the complaint is left whole. This counts any
// quotes.
const max_wrapped_argument_columns = 40

fn repeats_long_argument(error: cli.Error) -> Bool {
  "{error.name}".size > max_wrapped_argument_columns
}

// Some of cli's complaints are too wide for the screen, so they're wrapped.
fn complain(error: cli.Error) -> u8 {
  if repeats_long_argument(error) { return cli.report(error) }
  io.print_error(prose("cake: {error} (see --help)"))
  error.exit_code()
}

// Plays until the last night is solved, the player quits or the input ends.
fn play(take game: Game) {
  Console.print("{game.opening()}\n")
  var input = io.stdin()
  while not game.is_over {
    line = input.read_line() else return
    if game.respond(line.utf8_lossy()) is some(reply) { Console.print("\n{reply}\n") }
  }
}
