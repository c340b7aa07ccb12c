import cli
import parallel
import ./brief { NewNight }
import ./search

// Composes nights for Who Painted the Cake, and prints a line of src/nights.txt for each.
data Options {
  first: NewNight,  // the first night to compose
  last: NewNight,   // the last
} where first <= last, "FIRST is after LAST"

Options is cli.Cli { first as "FIRST", last as "LAST" }

fn main() -> u8 {
  options = cli.read<Options>("compose") catch e { return cli.report(e) }
  count = options.last - options.first + 1
  for night in parallel.filled_by(count, at => search.compose(options.first + at)) {
    Console.print(night.line())
  }

  0
}
