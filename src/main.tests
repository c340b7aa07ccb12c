import server/scenarios { CommandResult, run_command }
import ./nights
import ./samples/answers { biop, ibpo, iopb, obip, win_1, win_12, win_13, win_16, win_340, win_365 }
import ./samples/boards {
  night_1, night_2, night_3, night_4, night_12, night_13, night_14, night_16, night_101, night_200,
  night_340, night_341, night_365,
}
import ./typing { check_width, spelled_out }

fn with_game(scene: fn()) { scenarios.run(main, autostart: false, scene) }

test "the first night is played to its toast, and nothing is read after quit" with scenarios {
  with_game(() => {
    played = run_command("", input: "scrape cake\r\nInes Pim Bram Odile\r\nquit\r\nnext\r\n")
    expect played.exit_code == 0 and played.stderr == ""
    expect played.stdout.starts_with("WHO PAINTED THE CAKE\nNight 1 of 365\n")
    expect played.stdout.contains("on flat 4, and find a moon.")
    expect played.stdout.contains("\"To Bram, who painted the cake!")
    expect played.stdout.ends_with("Type next for night 2, or quit.\n\n\nGood night.\n\n")
  })
}

test "doing as the first ending says opens the second night" with scenarios {
  with_game(() => {
    first = run_command("", input: "ipbo\n")
    expect first.exit_code == 0 and first.stdout.ends_with("Type next for night 2, or quit.\n\n")
    expect run_command("", input: "ipbo\nnext\n")
      == CommandResult { stdout: "{first.stdout}\n{run_command("2").stdout}" }
  })
}

// Each night has to look just as it does when it's named on the command line.
test "doing as each ending says leads through every night in turn, and stops" with scenarios {
  set_time_limit(120s)
  with_game(() => {
    var inputs = List<Text>(), outputs = List<Text>()
    for at, night in nights.all {
      input = "hint\nscrape 1\n{spelled_out(night.order)}\n"
      played = run_command("{at + 1}", input: input)
      expect played.stderr == "" and played.stdout.contains("Night {at + 1} of")
      inputs.push(input)
      outputs.push(played.stdout)
    }

    year = run_command("", input: "{inputs.join("next\n")}night 1\n")
    expect year == CommandResult { stdout: outputs.join("\n") }
    expect year.stdout.ends_with("That was the last case. Sleep well.\n\n")
  })
}

test "quitting, or the end of the input, gives nothing away" with scenarios {
  with_game(() => {
    opening = "{Game.new(12).opening()}\n\n"
    farewell = "\nThe crew drink to persons unknown. Good night.\n\n"
    expect run_command("12", input: "") == CommandResult { stdout: opening }
    expect run_command("12", input: "\nquit\nlook\n")
      == CommandResult { stdout: opening + farewell }
  })
}

test "a night that doesn't exist is refused" with scenarios {
  night = each("0", "366")
  with_game(() => {
    stderr = "cake: NIGHT: must be from 1 to 365 (see --help)\n"
    expect run_command(night) == CommandResult { exit_code: 2, stderr }
  })
}

test "anything but one count of scrapes from 1 to 5 is refused" with scenarios {
  (arguments, complaint) = each(
    ("--scrapes 0", "--scrapes: must be from 1 to 5"),
    ("--scrapes 6", "--scrapes: must be from 1 to 5"),
    ("--scrapes -1", "--scrapes: must be from 1 to 5"),
    ("3 --scrapes two", "--scrapes has to be an integer"),
    ("--scrapes 2.5", "--scrapes has to be an integer"),
    ("3 --scrapes", "--scrapes needs a value after it: N"),
    ("--scrapes 2 --scrapes 3", "--scrapes was given twice"),
    ("--scrapes 9 --scrapes 3", "--scrapes was given twice"),
  )

  with_game(() => {
    stderr = "cake: {complaint} (see --help)\n"
    expect run_command(arguments) == CommandResult { exit_code: 2, stderr }
  })
}

test "--help lists --scrapes, and fits the screen" with scenarios {
  usage = """
    usage: cake [options] [NIGHT]
    Who Painted the Cake: work out the order that a dream's painters came in.
      NIGHT        the case to play, from 1 to 365
      --scrapes N  scrapes for each night, from 1 to 5 (more if it needs them)
      -h, --help
    """

  with_game(() => {
    expect run_command("--help") == CommandResult { stdout: "{usage}\n" }
  })
}

fn each_argument() -> Text {
  name = each("", "h", "help", "scrapes", "scrape", "x", "'a b'", "3", "99999999999999999999")
  "{each("", "-", "--")}{name}{each("", "=2")}"
}

// Only a complaint that repeats something long may be wider, and none of these is long.
test "whatever the arguments, every line that's printed fits the screen" with scenarios {
  arguments = "{each_argument()} {each_argument()}"
  with_game(() => {
    shown = run_command(arguments)
    check_width(shown.stdout)
    check_width(shown.stderr)
  })
}

test "a complaint that's too wide for the screen is wrapped" with scenarios {
  (arguments, stderr) = each(
    (
      "-help",
      """
        cake: --help needs two dashes (or write each letter as a separate option) (see
        --help)
        """,
    ),
    (
      "-scrapes 3",
      """
        cake: --scrapes needs two dashes (or write each letter as a separate option)
        (see --help)
        """,
    ),
    (
      "'--scrapes 3'",
      """
        cake: unknown option "--scrapes 3". To pass it as an argument, put -- before
        it (see --help)
        """,
    ),
    (
      "--scrapes --help",
      """
        cake: --scrapes needs a value after it, and a value that starts with a dash
        has to be joined to it (see --help)
        """,
    ),
  )

  with_game(() => {
    expect run_command(arguments) == CommandResult { exit_code: 2, stderr: "{stderr}\n" }
  })
}

test "a complaint that repeats a long option stays on one line" with scenarios {
  option = "--{"z".repeat(80)}"
  with_game(() => {
    stderr = "cake: unknown option \"{option}\" (see --help)\n"
    expect run_command(option) == CommandResult { exit_code: 2, stderr }
  })
}

test "a complaint is wrapped if it repeats 40 columns, with their quotes, but not 41"
    with scenarios {
  (columns, lines) = each((40, 2), (41, 1))
  option = "--a ".pad_end(columns - 2, 'z')
  with_game(() => {
    expect run_command("'{option}'").stderr.lines().size == lines
  })
}

test "each reply is printed whole and in turn, and a blank line gets none" with scenarios {
  lines: List<Text> = ["obip", "ibpo", "", "hint", "dance", "scrape 4", "look", "hint", "ipbo"]
  var game = Game.new(1)
  var stdout = "{game.opening()}\n\n"
  for line in lines {
    if game.respond(line) is some(reply) { stdout.add("\n{reply}\n\n") }
  }

  // The last line has no line break.
  with_game(() => {
    expect run_command("", input: lines.join("\n")) == CommandResult { stdout }
  })
}

// A line that the player types, and the whole reply.
type Turn = (Text, Text)

const no_reply = ""

const caught_wrist = """
  The stage manager catches your wrist. "Not that one, or you could run out of
  scrapes with more than one order still in the running." You keep the scrape.
  """

fn transcript(opening: Str, turns: [Turn]) -> Text {
  replies = turns.map(turn => "{turn.1}").filter(reply => reply != no_reply)
  "{(["{opening}"] + replies).join("\n\n\n")}\n\n"
}

// Expects this opening and these replies, and nothing else.
fn check_sitting(arguments: Str, opening: Str, turns: [Turn]) {
  input = turns.map(turn => "{turn.0}\n").join("")
  with_game(() => {
    expect run_command(arguments, input: input)
      == CommandResult { stdout: transcript(opening, turns) }
  })
}

test "help gives the rules and every command, and next gives nothing away" with scenarios {
  check_sitting("", night_1.opening(scrapes: 2), [
    ("help", night_1.help()),
    ("next", night_2.opening(scrapes: 2)),
    ("quit", "The crew drink to persons unknown. Good night."),
  ])
}

test "after the toast, only next, night and quit lead anywhere" with scenarios {
  check_sitting("", night_1.opening(scrapes: 2), [
    ("ipbo", win_1.early()),
    ("look", "Type next for night 2, or quit."),
    ("", no_reply),
    ("scrape 4", "Type next for night 2, or quit."),
    ("ipbo", "Type next for night 2, or quit."),
    ("night 0", "Which night? Give one number from 1 to 365."),
    ("next", night_2.opening(scrapes: 2)),
    ("hint", "Several orders still fit. They disagree about what's beneath flat 1."),
    ("quit", "The crew drink to persons unknown. Good night."),
  ])
}

test "quitting after the toast says just good night" with scenarios {
  check_sitting("1", night_1.opening(scrapes: 2), [
    ("scrape cake", night_1.scraped(flat: 4, beneath: "? | ? | ? | moon | ?", left: 1)),
    ("ipbo", win_1.proved()),
    ("quit", "Good night."),
    ("next", no_reply),
  ])
}

test "tonight can be opened afresh" with scenarios {
  check_sitting("", night_1.opening(scrapes: 2), [
    ("scrape 4", night_1.scraped(flat: 4, beneath: "? | ? | ? | moon | ?", left: 1)),
    ("hint", "Only one order fits now. First came Ines."),
    ("hint", "Only one order fits now. First came Ines, then Pim."),
    ("night 1", night_1.opening(scrapes: 2)),
    ("hint", "Several orders still fit. They disagree about what's beneath flat 4."),
    ("scrape 4", night_1.scraped(flat: 4, beneath: "? | ? | ? | moon | ?", left: 1)),
    ("hint", "Only one order fits now. First came Ines."),
  ])
}

test "night opens any night after a toast" with scenarios {
  check_sitting("12", night_12.opening(scrapes: 3), [
    ("pthiwc", win_12.early()),
    ("hint", "Type next for night 13, or quit."),
    ("Night 3", night_3.opening(scrapes: 3)),
    ("look", night_3.board(beneath: "? | ? | ? | ? | ?", left: 3)),
  ])
}

test "a night that isn't one changes nothing" with scenarios {
  check_sitting("", night_1.opening(scrapes: 2), [
    ("scrape 4", night_1.scraped(flat: 4, beneath: "? | ? | ? | moon | ?", left: 1)),
    ("night", "Which night? Give one number from 1 to 365."),
    ("night 366", "Which night? Give one number from 1 to 365."),
    ("night 2 3", "Which night? Give one number from 1 to 365."),
    ("night two", "Which night? Give one number from 1 to 365."),
    ("look", night_1.board(beneath: "? | ? | ? | moon | ?", left: 1)),
  ])
}

test "initials stand only for tonight's crew" with scenarios {
  check_sitting("", night_1.opening(scrapes: 2), [
    ("hi", "That isn't a command or an order. Type help to see what is."),
    ("Hattie Ines", "Hattie had the night off. Tonight's crew are Bram, Ines, Odile and Pim."),
    ("ip", "Name the whole crew on one line. You left out Bram and Odile."),
    ("night 2", night_2.opening(scrapes: 2)),
    ("hi", "Name the whole crew on one line. You left out Cosmo and Pim."),
    ("ipbo", "That isn't a command or an order. Type help to see what is."),
  ])
}

test "five scrapes uncover every flat, and scraping one again is free" with scenarios {
  check_sitting("--scrapes 5", night_1.opening(scrapes: 5), [
    ("scrape 1", night_1.scraped(flat: 1, beneath: "desk | ? | ? | ? | ?", left: 4)),
    ("scrape 2", night_1.scraped(flat: 2, beneath: "desk | clock | ? | ? | ?", left: 3)),
    ("scrape 3", night_1.scraped(flat: 3, beneath: "desk | clock | blackboard | ? | ?", left: 2)),
    ("scrape 2", "You've scraped flat 2, and found a clock."),
    (
      "scrape 5",
      night_1.scraped(flat: 5, beneath: "desk | clock | blackboard | ? | examiner", left: 1),
    ),
    (
      "scrape 4",
      night_1.scraped(flat: 4, beneath: "desk | clock | blackboard | moon | examiner", left: 0),
    ),
    ("look", night_1.board(beneath: "desk | clock | blackboard | moon | examiner", left: 0)),
    ("scrape 4", "You've scraped flat 4, and found a moon."),
    ("ipbo", win_1.proved()),
    ("quit", "Good night."),
  ])
}

test "a single scrape can't be wasted, and the next night has one too" with scenarios {
  check_sitting("--scrapes 1", night_1.opening(scrapes: 1), [
    ("scrape 1", caught_wrist),
    ("hint", "Several orders still fit. They disagree about what's beneath flat 4."),
    ("scrape 4", night_1.scraped(flat: 4, beneath: "? | ? | ? | moon | ?", left: 0)),
    ("scrape 2", "You have no scrapes left, and need none: only one order fits what you've seen."),
    ("hint", "Only one order fits now. First came Ines."),
    ("ipbo", win_1.proved()),
    ("next", night_2.opening(scrapes: 1)),
    ("look", night_2.board(beneath: "? | ? | ? | ? | ?", left: 1)),
    ("quit", "The crew drink to persons unknown. Good night."),
  ])
}

test "the count may follow the night, and two scrapes solve night 13" with scenarios {
  check_sitting("13 --scrapes 2", night_13.opening(scrapes: 2), [
    ("scrape 2", caught_wrist),
    ("scrape 5", night_13.scraped(flat: 5, beneath: "? | ? | ? | ? | drum", left: 1)),
    ("scrape 3", caught_wrist),
    ("hint", "Several orders still fit. They disagree about what's beneath flat 1."),
    ("scrape 1", night_13.scraped(flat: 1, beneath: "desk | ? | ? | ? | drum", left: 0)),
    ("scrape 4", "You have no scrapes left, and need none: only one order fits what you've seen."),
    ("tgpjf", win_13.proved()),
    ("next", night_14.opening(scrapes: 2)),
    ("quit", "The crew drink to persons unknown. Good night."),
  ])
}

test "the count lasts for the sitting, and unused scrapes aren't carried over" with scenarios {
  check_sitting("--scrapes 5 12", night_12.opening(scrapes: 5), [
    ("scrape 2", night_12.scraped(flat: 2, beneath: "? | drum | ? | ? | ?", left: 4)),
    ("next", night_13.opening(scrapes: 5)),
    ("scrape 3", night_13.scraped(flat: 3, beneath: "? | ? | blackboard | ? | ?", left: 4)),
    ("night 13", night_13.opening(scrapes: 5)),
    ("night 365", night_365.opening(scrapes: 5)),
    ("night 1", night_1.opening(scrapes: 5)),
    ("look", night_1.board(beneath: "? | ? | ? | ? | ?", left: 5)),
  ])
}

test "the last night is won without the spare" with scenarios {
  check_sitting("365 --scrapes 3", night_365.opening(scrapes: 3), [
    ("scrape 1", caught_wrist),
    ("hint", "Several orders still fit. They disagree about what's beneath flat 3."),
    ("scrape 3", night_365.scraped(flat: 3, beneath: "? | ? | carousel | ? | ?", left: 2)),
    ("scrape 4", night_365.scraped(flat: 4, beneath: "? | ? | carousel | boat | ?", left: 1)),
    ("scrape 5", night_365.scraped(flat: 5, beneath: "? | ? | carousel | boat | boat", left: 0)),
    ("look", night_365.board(beneath: "? | ? | carousel | boat | boat", left: 0)),
    ("fihvwku", win_365.proved()),
  ])
}

test "without the option each night has its usual count, and night -3 isn't night 3"
    with scenarios {
  check_sitting("200", night_200.opening(scrapes: 3), [
    ("scrape 1", night_200.scraped(flat: 1, beneath: "desk | ? | ? | ? | ?", left: 2)),
    ("night -3", "Which night? Give one number from 1 to 365."),
    ("night .3", "Which night? Give one number from 1 to 365."),
    ("look", night_200.board(beneath: "desk | ? | ? | ? | ?", left: 2)),
    ("night 1", night_1.opening(scrapes: 2)),
    ("quit", "The crew drink to persons unknown. Good night."),
  ])
}

// Vesper paints a brass band, and has a habit for brass bands too.
test "the opening and help say that a painter gives a flat one coat at most" with scenarios {
  check_sitting("16", night_16.opening(scrapes: 3), [
    ("help", night_16.help()),
    ("scrape 4", night_16.scraped(flat: 4, beneath: "? | ? | ? | boat | ?", left: 2)),
    ("scrape 5", night_16.scraped(flat: 5, beneath: "? | ? | ? | boat | moon", left: 1)),
    ("iyvpb", win_16.proved()),
    ("quit", "Good night."),
  ])
}

test "a raised count is explained whenever the night opens, and nowhere else" with scenarios {
  check_sitting("341 --scrapes 2", night_341.raised_opening(asked: 2, scrapes: 3), [
    ("look", night_341.board(beneath: "? | ? | ? | ? | ?", left: 3)),
    ("help", night_341.help()),
    ("scrape 1", night_341.scraped(flat: 1, beneath: "moon | ? | ? | ? | ?", left: 2)),
    ("night 341", night_341.raised_opening(asked: 2, scrapes: 3)),
    ("quit", "The crew drink to persons unknown. Good night."),
  ])
}

test "only the nights that raise the count say so, each with its own number" with scenarios {
  check_sitting("--scrapes 1 2", night_2.opening(scrapes: 1), [
    ("next", night_3.raised_opening(asked: 1, scrapes: 2)),
    ("next", night_4.opening(scrapes: 1)),
    ("night 365", night_365.raised_opening(asked: 1, scrapes: 3)),
    ("quit", "The crew drink to persons unknown. Good night."),
  ])
}

test "a raised count is explained when the night follows a toast" with scenarios {
  check_sitting("--scrapes 2 340", night_340.opening(scrapes: 2), [
    ("scrape 1", night_340.scraped(flat: 1, beneath: "drum | ? | ? | ? | ?", left: 1)),
    ("scrape 2", night_340.scraped(flat: 2, beneath: "drum | moon | ? | ? | ?", left: 0)),
    ("idkzhpj", win_340.proved()),
    ("next", night_341.raised_opening(asked: 2, scrapes: 3)),
    ("night 13", night_13.opening(scrapes: 2)),
  ])
}

test "a number straight after a dash or a point isn't a flat, and costs nothing" with scenarios {
  which_flat = "Scrape which flat? Give one number from 1 to 5."
  check_sitting("", night_1.opening(scrapes: 2), [
    ("scrape -1", which_flat),
    ("scrape .1", which_flat),
    ("s -4", which_flat),
    ("scrape flat .4", which_flat),
    ("look", night_1.board(beneath: "? | ? | ? | ? | ?", left: 2)),
    ("scrape - 1", night_1.scraped(flat: 1, beneath: "desk | ? | ? | ? | ?", left: 1)),
    ("scrape -1", which_flat),
    ("scrape 4.", night_1.scraped(flat: 4, beneath: "desk | ? | ? | moon | ?", left: 0)),
    ("scrape -2", which_flat),
    ("night -3", "Which night? Give one number from 1 to 365."),
    ("night - 3", night_3.opening(scrapes: 3)),
  ])
}

test "a wrong order is played out, and then told why it's wrong" with scenarios {
  check_sitting("", night_1.opening(scrapes: 2), [
    (
      "obip",
      obip.followed_by("""
        That isn't the dream the sleeper had. The real one had a carousel on flat 1, a
        moon on flat 2 and a cake on flat 4.
        """),
    ),
    (
      "iopb",
      iopb.followed_by("""
        That isn't the dream the sleeper had. The real one had a carousel on flat 1
        and a moon on flat 2.
        """),
    ),
    (
      "biop",
      biop.followed_by("""
        That isn't the dream the sleeper had. The real one had a carousel on flat 1
        and a cake on flat 4.
        """),
    ),
    (
      "ibpo",
      ibpo.followed_by("""
        It's the right dream, and fits all you've seen so far, but so does another
        order, and that's the one they came in. The difference is under the paint, so
        scrape a flat.
        """),
    ),
    ("scrape 4", night_1.scraped(flat: 4, beneath: "? | ? | ? | moon | ?", left: 1)),
    (
      "ibpo",
      ibpo.followed_by("""
        It's the right dream with the wrong paint underneath. You found a moon beneath
        flat 4, and this order doesn't leave that there.
        """),
    ),
  ])
}

test "a flat goes by its old or new picture, but not by one that two flats show" with scenarios {
  check_sitting("3", night_3.opening(scrapes: 3), [
    ("scrape band", "More than one flat shows a brass band. Give its number."),
    ("scrape whale", "Scrape which flat? Give one number from 1 to 5."),
    ("s paper", night_3.scraped(flat: 4, beneath: "? | ? | ? | exam paper | ?", left: 2)),
    ("Scrape the exam paper.", "You've scraped flat 4, and found an exam paper."),
    ("scrape clock", caught_wrist),
    (
      "scrape -cake",
      night_3.scraped(flat: 1, beneath: "carousel | ? | ? | exam paper | ?", left: 1),
    ),
  ])
}

test "each slip in an order is explained, and punctuation is no slip" with scenarios {
  check_sitting("", night_1.opening(scrapes: 2), [
    ("pim pim", "Pim only came through once."),
    (
      "Ines Pym Bram Odile",
      """
        One of those names isn't a painter's. Tonight's crew are Bram, Ines, Odile and
        Pim.
        """,
    ),
    ("greta", "Greta had the night off. Tonight's crew are Bram, Ines, Odile and Pim."),
    ("order", "Name the whole crew on one line. You left out Bram, Ines, Odile and Pim."),
    ("who painted the cake", "That isn't a command or an order. Type help to see what is."),
    ("Ines -> Pim, then Bram and Odile.", win_1.early()),
    ("exit", "Good night."),
  ])
}

test "the last night has no next, its hints stop at the whole order, and its toast ends the game"
    with scenarios {
  check_sitting("365", night_365.opening(scrapes: 4), [
    ("scrape 3", night_365.scraped(flat: 3, beneath: "? | ? | carousel | ? | ?", left: 3)),
    ("next", "This is the last night."),
    ("scrape 4", night_365.scraped(flat: 4, beneath: "? | ? | carousel | boat | ?", left: 2)),
    ("scrape 5", night_365.scraped(flat: 5, beneath: "? | ? | carousel | boat | boat", left: 1)),
    ("hint", "Only one order fits now. First came Fergus."),
    ("hint", "Only one order fits now. First came Fergus, then Ines."),
    ("hint", "Only one order fits now. First came Fergus, then Ines, then Hattie."),
    (
      "hint",
      """
        Only one order fits now. First came Fergus, then Ines, then Hattie, then
        Vesper.
        """,
    ),
    (
      "hint",
      """
        Only one order fits now. First came Fergus, then Ines, then Hattie, then
        Vesper, then Wendell.
        """,
    ),
    (
      "hint",
      """
        Only one order fits now. First came Fergus, then Ines, then Hattie, then
        Vesper, then Wendell, then Kester.
        """,
    ),
    (
      "hint",
      """
        Only one order fits now. First came Fergus, then Ines, then Hattie, then
        Vesper, then Wendell, then Kester, then Ursula.
        """,
    ),
    (
      "hint",
      """
        Only one order fits now. First came Fergus, then Ines, then Hattie, then
        Vesper, then Wendell, then Kester, then Ursula.
        """,
    ),
    ("fihvwku", win_365.proved()),
    ("night 1", no_reply),
  ])
}

test "short commands work, with CR LF between lines and nothing after the last" with scenarios {
  turns: List<Turn> = [
    ("L", night_101.board(beneath: "? | ? | ? | ? | ?", left: 3)),
    ("the", no_reply),
    ("->", no_reply),
    ("?", night_101.help()),
    ("q", "The crew drink to persons unknown. Good night."),
  ]

  with_game(() => {
    expect run_command("101", input: turns.map(turn => "{turn.0}").join("\r\n"))
      == CommandResult { stdout: transcript(night_101.opening(scrapes: 3), turns) }
  })
}

test "after the toast, a mistyped night is the only mistake that's corrected" with scenarios {
  check_sitting("", night_1.opening(scrapes: 2), [
    ("ipbo", win_1.early()),
    ("scrape -1", "Type next for night 2, or quit."),
    ("help", "Type next for night 2, or quit."),
    ("dance", "Type next for night 2, or quit."),
    ("night -3", "Which night? Give one number from 1 to 365."),
    ("then", no_reply),
    ("q", "Good night."),
  ])
}
