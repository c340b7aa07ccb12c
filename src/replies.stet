// What the game says, laid out and ready to print. Nothing here changes the game.
import ./charts
import ./commands { Mistake }
import ./crew { Painter, Person, people }
import ./dream
import ./layout { listed, page, prose }
import ./mystery { Mystery, Refusal, Scrape, Verdict }
import ./nights { NightNumber }
import ./orders { Order, has_no_repeats }
import ./stage { Flat, cake_painter, paint, picture_after }
import ./story

// The night needs more scrapes than the player asked for, and starts with those.
pub data RaisedCount { asked: Size, given: Size }

pub fn opening(number: NightNumber, mystery: Mystery, raised: RaisedCount?) -> Text {
  var paragraphs: List<Text> = [
    "WHO PAINTED THE CAKE\nNight {number} of {nights.all.size}",
    prose(story.premise),
    prose(story.roll_call(mystery.evidence.crew)),
    prose(story.rules),
    board(mystery),
  ]

  if raised is some(count) {
    paragraphs.push("You asked for {count.asked}, but this night may need {count.given}.")
  }

  paragraphs.push(instructions(mystery.evidence.crew))
  page(paragraphs)
}

pub fn help(crew: [Painter]) -> Text { page([prose(story.rules), instructions(crew)]) }

pub fn board(mystery: Mystery) -> Text {
  claim result.ends_with(scrapes_left(mystery))

  page([
    "Habits (who turns what into what)\n{charts.habits(mystery.evidence.crew)}",
    "Scenery\n{charts.flats(mystery.evidence)}",
    scrapes_left(mystery),
  ])
}

pub fn scrapes_left(mystery: Mystery) -> Text {
  // The count that's shown is the one that scrapes are allowed by, and taken from.
  spec count = mystery.scrapes_left
  spec noun = if count == 1 { "scrape" } else { "scrapes" }
  claim result == "You have {count.with_commas()} {noun} left."

  "You have {mystery.scrapes_left.with_noun("scrape", "scrapes")} left."
}

pub fn instructions(crew: [Painter]) -> Text {
  example = crew.map(painter => painter.title()).join(" ")
  """
    Type a line:
      scrape 2    to see what's just beneath the top coat of flat 2
      {example}
                  to name an order, first to last (initials will do)
      look        to see the habits and the scenery again
      next        to go on to the next night
      night 40    to go to any night, from 1 to {nights.all.size}
      hint, help, quit
    """
}

// The mystery already has this scrape in its evidence.
pub fn scraped(seen: Scrape, mystery: Mystery) -> Text {
  flat = seen.flat
  top = mystery.evidence.scenery[Int(flat)]
  page([
    prose("You scrape a corner of the {top.noun} on flat {flat.number()}, and find {found(seen)}."),
    charts.flats(mystery.evidence),
    scrapes_left(mystery),
  ])
}

fn found(seen: Scrape) -> Str { seen.beneath?.with_article else "bare canvas" }

pub fn refused_scrape(refusal: Refusal) -> Text {
  prose(match refusal {
    :already_scraped(seen) => "You've scraped flat {seen.flat.number()}, and found {found(seen)}."
    :none_left => "You have no scrapes left, and need none: only one order fits what you've seen."
    :too_few_would_be_left => """
      The stage manager catches your wrist. "Not that one, or you could run out of scrapes with more
      than one order still in the running." You keep the scrape.
      """
  })
}

pub type Hint = worth_scraping(Flat) | first_turns(List<Painter>)

pub fn hint(given: Hint) -> Text { prose(hint_text(given)) }

fn hint_text(given: Hint) -> Text {
  claim match given {
    :worth_scraping(flat) => result.ends_with("beneath flat {1 + Int(flat)}.")
    :first_turns(first) =>
      result.ends_with("First came {first.map(painter => painter.title()).join(", then ")}.")
  }

  match given {
    :worth_scraping(flat) =>
      "Several orders still fit. They disagree about what's beneath flat {flat.number()}."
    :first_turns(painters) => {
      known = painters.map(painter => painter.title()).join(", then ")
      "Only one order fits now. First came {known}."
    }
  }
}

// Every answer is played out in the same way, before the player hears whether it's right.
pub fn answer(order: Order, verdict: Verdict, mystery: Mystery, number: NightNumber) -> Text {
  proved require has_no_repeats(order) and verdict == mystery.judge(order)

  performance = played_out(order)
  if objection(order, verdict, mystery) is some(why) { return page([performance, prose(why)]) }
  page([performance, ending(order, mystery, number)])
}

// Why the order is wrong, or none if it's right.
fn objection(order: Order, verdict: Verdict, mystery: Mystery) -> Text? {
  proved require verdict == mystery.judge(order)
  claim (result is none) == (order == mystery.truth())

  // If a scrape rules the order out, the player is told what's really beneath that flat.
  claim if verdict is :against(seen) {
    real = paint(seen.flat, mystery.truth()).beneath?.with_article else "bare canvas"
    result is some(text) and text.contains("found {real} beneath flat {1 + Int(seen.flat)},")
  }

  // If it makes another dream, the player is told of every flat that it gets wrong.
  claim if verdict is :other_scenery {
    result is some(text) and text.ends_with("had {listed(differences(order, mystery))}.")
  }

  match verdict {
    :right => none
    :other_scenery => {
      real_pictures = listed(differences(order, mystery))
      "That isn't the dream the sleeper had. The real one had {real_pictures}."
    }
    :against(seen) => """
      It's the right dream with the wrong paint underneath.
      You found {found(seen)} beneath flat {seen.flat.number()},
      and this order doesn't leave that there.
      """
    :lookalike => """
      It's the right dream, and fits all you've seen so far, but so does another order, and that's
      the one they came in. The difference is under the paint, so scrape a flat.
      """
  }
}

// This isn't given the mystery, so it can't know which order is the true one.
pub fn played_out(order: Order) -> Text {
  proved require has_no_repeats(order)

  page([
    "The crew shut their eyes and go through it again.",
    charts.replay(order),
    "The curtain rises.",
    dream.tell(order).join("\n"),
  ])
}

// What was really on each flat that this order gets wrong.
fn differences(order: Order, mystery: Mystery) -> List<Text> {
  spec truth = mystery.truth()
  claim result
    == Flat.all
      .filter(flat => picture_after(flat, order) != picture_after(flat, truth))
      .map(flat => "{picture_after(flat, truth).with_article} on flat {1 + Int(flat)}")

  made = stage.scenery(order)
  real = mystery.evidence.scenery
  wrong = Flat.all.filter(flat => made[Int(flat)] != real[Int(flat)])
  wrong.map(flat => "{real[Int(flat)].with_article} on flat {flat.number()}")
}

fn ending(order: Order, mystery: Mystery, number: NightNumber) -> Text {
  painter = cake_painter(order) else panic("every night has exactly one cake")
  luck = if mystery.is_settled() { "" } else { " You named it before your scrapes had proved it." }
  paragraphs =
    ["That's the dream, and that's the order!{luck}"] + story.toast(painter) + [way_on(number)]
  page(paragraphs.map(paragraph => prose(paragraph)))
}

// The toast's last line.
pub fn way_on(number: NightNumber) -> Text {
  if nights.is_last(number) {
    "That was the last case. Sleep well."
  } else {
    "Type next for night {number + 1}, or quit."
  }
}

pub const no_next_night = "This is the last night."

pub fn farewell(is_toasted: Bool) -> Text {
  if is_toasted { "Good night." } else { "The crew drink to persons unknown. Good night." }
}

pub fn correction(mistake: Mistake, on_shift: [Painter]) -> Text {
  crew = names(people(on_shift))
  prose(match mistake {
    :unknown_command => "That isn't a command or an order. Type help to see what is."
    :unknown_night => "Which night? Give one number from 1 to {nights.all.size}."
    :unknown_flat => "Scrape which flat? Give one number from 1 to {Flat.all.size}."
    :several_flats(picture) => "More than one flat shows {picture.with_article}. Give its number."
    :unknown_painter => "One of those names isn't a painter's. Tonight's crew are {crew}."
    :not_on_shift(person) => "{person.title} had the night off. Tonight's crew are {crew}."
    :named_twice(person) => "{person.title} only came through once."
    :left_out(painters) => "Name the whole crew on one line. You left out {names(painters)}."
  })
}

fn names(painters: [Person]) -> Text { listed(painters.map(person => "{person.title}")) }
