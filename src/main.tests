import server/scenarios { CommandResult, run_command }
import ./nights
import ./samples

fn with_game(scene: fn()) { scenarios.run(main, autostart: false, scene) }

test "the first night is played to its toast, and nothing is read after quit" with scenarios {
  with_game(() => {
    played = run_command("", input: "scrape cake\r\nInes Pim Bram Odile\r\nquit\r\nnext\r\n")
    expect played.exit_code == 0 and played.stderr == ""
    expect played.stdout.starts_with("WHO PAINTED THE CAKE\nNight 1 of 365\n")
    expect played.stdout.contains("on flat 4, and find a moon.")
    expect played.stdout.contains("\"To Bram, who painted the cake!")
    expect played.stdout.ends_with("Type next for night 2, or quit.\n\n\nGood night.\n\n")
  })
}

test "doing as the first ending says opens the second night" with scenarios {
  with_game(() => {
    first = run_command("", input: "ipbo\n")
    expect first.exit_code == 0 and first.stdout.ends_with("Type next for night 2, or quit.\n\n")
    expect run_command("", input: "ipbo\nnext\n")
      == CommandResult { stdout: "{first.stdout}\n{run_command("2").stdout}" }
  })
}

// Each night has to look just as it does when it's named on the command line.
test "doing as each ending says leads through every night in turn, and stops" with scenarios {
  set_time_limit(120s)
  with_game(() => {
    var inputs = List<Text>(), outputs = List<Text>()
    for at, night in nights.all {
      input = "hint\nscrape 1\n{night.order.map(painter => painter.title()).join(" ")}\n"
      played = run_command("{at + 1}", input: input)
      expect played.stderr == "" and played.stdout.contains("Night {at + 1} of")
      inputs.push(input)
      outputs.push(played.stdout)
    }

    year = run_command("", input: "{inputs.join("next\n")}night 1\n")
    expect year == CommandResult { stdout: outputs.join("\n") }
    expect year.stdout.ends_with("That was the last case. Sleep well.\n\n")
  })
}

test "quitting, or the end of the input, gives nothing away" with scenarios {
  with_game(() => {
    opening = "{Game.new(12).opening()}\n\n"
    farewell = "\nThe crew drink to persons unknown. Good night.\n\n"
    expect run_command("12", input: "") == CommandResult { stdout: opening }
    expect run_command("12", input: "\nquit\nlook\n")
      == CommandResult { stdout: opening + farewell }
  })
}

test "a night that doesn't exist is refused" with scenarios {
  night = each("0", "366")
  with_game(() => {
    stderr = "cake: NIGHT: must be from 1 to 365 (see --help)\n"
    expect run_command(night) == CommandResult { exit_code: 2, stderr }
  })
}

test "anything but one count of scrapes from 1 to 5 is refused" with scenarios {
  (arguments, complaint) = each(
    ("--scrapes 0", "--scrapes: must be from 1 to 5"),
    ("--scrapes 6", "--scrapes: must be from 1 to 5"),
    ("--scrapes -1", "--scrapes: must be from 1 to 5"),
    ("3 --scrapes two", "--scrapes has to be an integer"),
    ("--scrapes 2.5", "--scrapes has to be an integer"),
    ("3 --scrapes", "--scrapes needs a value after it: N"),
    ("--scrapes 9 --scrapes 3", "--scrapes was given twice"),
  )

  with_game(() => {
    stderr = "cake: {complaint} (see --help)\n"
    expect run_command(arguments) == CommandResult { exit_code: 2, stderr }
  })
}

test "--help lists --scrapes, and fits the screen" with scenarios {
  with_game(() => {
    expect run_command("--help") == CommandResult { stdout: "{samples.usage}\n" }
  })
}

fn each_argument() -> Text {
  name = each("", "h", "help", "scrapes", "scrape", "x", "'a b'", "3", "99999999999999999999")
  "{each("", "-", "--")}{name}{each("", "=2")}"
}

// Only a complaint that repeats something long may be wider, and none of these is long.
test "whatever the arguments, every line that's printed fits the screen" with scenarios {
  arguments = "{each_argument()} {each_argument()}"
  with_game(() => {
    shown = run_command(arguments)
    for line in shown.stdout.lines() + shown.stderr.lines() { expect line.size <= 78 }
  })
}

test "a complaint that's too wide for the screen is wrapped" with scenarios {
  (arguments, stderr) = each(
    (
      "-help",
      """
        cake: --help needs two dashes (or write each letter as a separate option) (see
        --help)
        """,
    ),
    (
      "-scrapes 3",
      """
        cake: --scrapes needs two dashes (or write each letter as a separate option)
        (see --help)
        """,
    ),
    (
      "'--scrapes 3'",
      """
        cake: unknown option "--scrapes 3". To pass it as an argument, put -- before
        it (see --help)
        """,
    ),
    (
      "--scrapes --help",
      """
        cake: --scrapes needs a value after it, and a value that starts with a dash
        has to be joined to it (see --help)
        """,
    ),
  )

  with_game(() => {
    expect run_command(arguments) == CommandResult { exit_code: 2, stderr: "{stderr}\n" }
  })
}

test "a complaint that repeats a long option stays on one line" with scenarios {
  option = "--{"z".repeat(80)}"
  with_game(() => {
    stderr = "cake: unknown option \"{option}\" (see --help)\n"
    expect run_command(option) == CommandResult { exit_code: 2, stderr }
  })
}

test "each reply is printed whole and in turn, and a blank line gets none" with scenarios {
  lines: List<Text> = ["obip", "ibpo", "", "hint", "dance", "scrape 4", "look", "hint", "ipbo"]
  var game = Game.new(1)
  var stdout = "{game.opening()}\n\n"
  for line in lines {
    if game.respond(line) is some(reply) { stdout.add("\n{reply}\n\n") }
  }

  // The last line has no line break.
  with_game(() => {
    expect run_command("", input: lines.join("\n")) == CommandResult { stdout }
  })
}

// Expects just these screens, which are the opening and then each reply.
fn check_sitting(arguments: Str, input: Str, shown: [Str]) {
  stdout = "{shown.join("\n\n\n")}\n\n"
  with_game(() => {
    expect run_command(arguments, input: input) == CommandResult { stdout }
  })
}

test "help lists the new commands, and next gives nothing away" with scenarios {
  check_sitting("", "help\nnext\nquit\n", [
    samples.opening_1,
    samples.help_1,
    samples.opening_2,
    "The crew drink to persons unknown. Good night.",
  ])
}

test "after the toast, only next, night and quit lead anywhere" with scenarios {
  check_sitting("", "ipbo\nlook\n\nscrape 4\nipbo\nnight 0\nnext\nhint\nquit\n", [
    samples.opening_1,
    samples.early_toast_1,
    "Type next for night 2, or quit.",
    "Type next for night 2, or quit.",
    "Type next for night 2, or quit.",
    "Which night? Give one number from 1 to 365.",
    samples.opening_2,
    "Several orders still fit. They disagree about what's beneath flat 1.",
    "The crew drink to persons unknown. Good night.",
  ])
}

test "quitting after the toast says just good night" with scenarios {
  check_sitting("1", "scrape cake\nipbo\nquit\nnext\n", [
    samples.opening_1,
    samples.scraped_cake_1,
    samples.toast_1,
    "Good night.",
  ])
}

test "tonight can be opened afresh" with scenarios {
  check_sitting("", "scrape 4\nhint\nhint\nnight 1\nhint\nscrape 4\nhint\n", [
    samples.opening_1,
    samples.scraped_cake_1,
    "Only one order fits now. First came Ines.",
    "Only one order fits now. First came Ines, then Pim.",
    samples.opening_1,
    "Several orders still fit. They disagree about what's beneath flat 4.",
    samples.scraped_cake_1,
    "Only one order fits now. First came Ines.",
  ])
}

test "night opens any night after a toast" with scenarios {
  check_sitting("12", "pthiwc\nhint\nNight 3\nlook\n", [
    samples.opening_12,
    samples.early_toast_12,
    "Type next for night 13, or quit.",
    samples.opening_3,
    samples.board_3,
  ])
}

test "a night that isn't one changes nothing" with scenarios {
  check_sitting("", "scrape 4\nnight\nnight 366\nnight 2 3\nnight two\nlook\n", [
    samples.opening_1,
    samples.scraped_cake_1,
    "Which night? Give one number from 1 to 365.",
    "Which night? Give one number from 1 to 365.",
    "Which night? Give one number from 1 to 365.",
    "Which night? Give one number from 1 to 365.",
    samples.scraped_board_1,
  ])
}

test "initials stand only for tonight's crew" with scenarios {
  check_sitting("", "hi\nHattie Ines\nip\nnight 2\nhi\nipbo\n", [
    samples.opening_1,
    "That isn't a command or an order. Type help to see what is.",
    "Hattie had the night off. Tonight's crew are Bram, Ines, Odile and Pim.",
    "Name the whole crew on one line. You left out Bram and Odile.",
    samples.opening_2,
    "Name the whole crew on one line. You left out Cosmo and Pim.",
    "That isn't a command or an order. Type help to see what is.",
  ])
}

test "five scrapes uncover every flat, and scraping one again is free" with scenarios {
  check_sitting(
    "--scrapes 5",
    "scrape 1\nscrape 2\nscrape 3\nscrape 2\nscrape 5\nscrape 4\nlook\nscrape 4\nipbo\nquit\n",
    [
      samples.opening_1.replace("2 scrapes", "5 scrapes"),
      samples.one_scraped_1,
      samples.two_scraped_1,
      samples.three_scraped_1,
      "You've scraped flat 2, and found a clock.",
      samples.four_scraped_1,
      samples.all_scraped_1,
      samples.all_scraped_board_1,
      "You've scraped flat 4, and found a moon.",
      samples.toast_1,
      "Good night.",
    ],
  )
}

test "a single scrape can't be wasted, and the next night has one too" with scenarios {
  check_sitting(
    "--scrapes 1",
    "scrape 1\nhint\nscrape 4\nscrape 2\nhint\nipbo\nnext\nlook\nquit\n",
    [
      samples.opening_1.replace("2 scrapes", "1 scrape"),
      samples.caught_wrist,
      "Several orders still fit. They disagree about what's beneath flat 4.",
      samples.scraped_cake_1.replace("1 scrape", "0 scrapes"),
      "You have no scrapes left, and need none: only one order fits what you've seen.",
      "Only one order fits now. First came Ines.",
      samples.toast_1,
      samples.opening_2.replace("2 scrapes", "1 scrape"),
      samples.board_2,
      "The crew drink to persons unknown. Good night.",
    ],
  )
}

test "the count may follow the night, and two scrapes solve night 13" with scenarios {
  check_sitting(
    "13 --scrapes 2",
    "scrape 2\nscrape 5\nscrape 3\nhint\nscrape 1\nscrape 4\ntgpjf\nnext\nquit\n",
    [
      samples.opening_13,
      samples.caught_wrist,
      samples.one_scraped_13,
      samples.caught_wrist,
      "Several orders still fit. They disagree about what's beneath flat 1.",
      samples.two_scraped_13,
      "You have no scrapes left, and need none: only one order fits what you've seen.",
      samples.toast_13,
      samples.opening_14,
      "The crew drink to persons unknown. Good night.",
    ],
  )
}

test "the count lasts for the sitting, and unused scrapes aren't carried over" with scenarios {
  check_sitting(
    "--scrapes 5 12",
    "scrape 2\nnext\nscrape 3\nnight 13\nnight 365\nnight 1\nlook\n",
    [
      samples.opening_12.replace("3 scrapes", "5 scrapes"),
      samples.scraped_moon_12,
      samples.opening_13.replace("2 scrapes", "5 scrapes"),
      samples.scraped_band_13,
      samples.opening_13.replace("2 scrapes", "5 scrapes"),
      samples.opening_365,
      samples.opening_1.replace("2 scrapes", "5 scrapes"),
      samples.board_1,
    ],
  )
}

test "the last night is won without the spare" with scenarios {
  check_sitting(
    "365 --scrapes 3",
    "scrape 1\nhint\nscrape 3\nscrape 4\nscrape 5\nlook\nfihvwku\n",
    [
      samples.opening_365.replace("5 scrapes", "3 scrapes"),
      samples.caught_wrist,
      "Several orders still fit. They disagree about what's beneath flat 3.",
      samples.one_scraped_365,
      samples.two_scraped_365,
      samples.three_scraped_365,
      samples.scraped_board_365,
      samples.toast_365,
    ],
  )
}

test "without the option each night has its usual count, and night -3 isn't night 3"
    with scenarios {
  check_sitting("200", "scrape 1\nnight -3\nnight .3\nlook\nnight 1\nquit\n", [
    samples.opening_200,
    samples.one_scraped_200,
    "Which night? Give one number from 1 to 365.",
    "Which night? Give one number from 1 to 365.",
    samples.scraped_board_200,
    samples.opening_1,
    "The crew drink to persons unknown. Good night.",
  ])
}

// Vesper paints a brass band, and has a habit for brass bands too.
test "the opening and help say that a painter gives a flat one coat at most" with scenarios {
  check_sitting("16", "help\nscrape 4\nscrape 5\niyvpb\nquit\n", [
    samples.opening_16,
    samples.help_16,
    samples.one_scraped_16,
    samples.two_scraped_16,
    samples.toast_16,
    "Good night.",
  ])
}

test "a raised count is explained whenever the night opens, and nowhere else" with scenarios {
  check_sitting("341 --scrapes 2", "look\nhelp\nscrape 1\nnight 341\nquit\n", [
    samples.raised_opening_341,
    samples.board_341,
    samples.help_341,
    samples.one_scraped_341,
    samples.raised_opening_341,
    "The crew drink to persons unknown. Good night.",
  ])
}

test "only the nights that raise the count say so, each with its own number" with scenarios {
  check_sitting("--scrapes 1 2", "next\nnext\nnight 365\nquit\n", [
    samples.opening_2.replace("2 scrapes", "1 scrape"),
    samples.opening_3.replace(
      "3 scrapes left.",
      "2 scrapes left.\n\nYou asked for 1, but this night may need 2.",
    ),
    samples.opening_4,
    samples.opening_365.replace(
      "5 scrapes left.",
      "3 scrapes left.\n\nYou asked for 1, but this night may need 3.",
    ),
    "The crew drink to persons unknown. Good night.",
  ])
}

test "a raised count is explained when the night follows a toast" with scenarios {
  check_sitting("--scrapes 2 340", "scrape 1\nscrape 2\nidkzhpj\nnext\nnight 13\n", [
    samples.opening_340,
    samples.one_scraped_340,
    samples.two_scraped_340,
    samples.toast_340,
    samples.raised_opening_341,
    samples.opening_13,
  ])
}

test "a number straight after a dash or a point isn't a flat, and costs nothing" with scenarios {
  which_flat = "Scrape which flat? Give one number from 1 to 5."
  check_sitting(
    "",
    "scrape -1\nscrape .1\ns -4\nscrape flat .4\nlook\n"
      + "scrape - 1\nscrape -1\nscrape 4.\nscrape -2\nnight -3\nnight - 3\n",
    [
      samples.opening_1,
      which_flat,
      which_flat,
      which_flat,
      which_flat,
      samples.board_1.replace("5 scrapes", "2 scrapes"),
      samples.one_scraped_1.replace("4 scrapes", "1 scrape"),
      which_flat,
      samples.spent_1,
      which_flat,
      "Which night? Give one number from 1 to 365.",
      samples.opening_3,
    ],
  )
}
