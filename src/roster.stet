// A night's case, and the line that it's written as, such as
//
//     3 ines greta:desk>goose,goose>cake pim
//
// That's the scrapes allowed, and then the true order, with each guest's habits.
import ./crew { GuestHabits, Habit, Painter, Person, Picture, habit }
import ./orders { Order }

// `scrapes` is the usual count, which is one more than a perfect player might need.
pub data Night { order: Order, scrapes: Size }

pub type ScrapeCount = Int where 1 <= it <= 5, "must be from 1 to 5"

// A player may choose the count, but never gets so few that they could be left to guess.
pub fn Night.starting_scrapes(self, chosen: ScrapeCount?) -> Size {
  count = chosen else return @scrapes
  needed = @scrapes - 1
  max(count, needed)
}

pub fn Night.line(self) -> Text {
  "{@scrapes} {@order.map(painter => painter_word(painter)).join(" ")}"
}

fn painter_word(painter: Painter) -> Text {
  if not painter.person.is_guest { return painter.person.name }
  habits = Picture.all.filter_map(from => habit(painter, from).map(to => "{from.name}>{to.name}"))
  "{painter.person.name}:{habits.join(",")}"
}

// Lines are only read while the game is built, so a bad one stops the build.
pub fn read_night(line: Str) -> Night {
  words = line.words().list()
  scrapes = words[0].to_int() else panic("{line} doesn't start with a count of scrapes")
  Night { order: words[1..].map(word => read_painter(word)), scrapes }
}

fn read_painter(word: Str) -> Painter {
  (name, habits) = word.cut(':')
  person = Person.from_name(name) else panic("{name} isn't a painter")
  Painter { person, guest_habits: habits.map(text => read_habits(text)) }
}

fn read_habits(text: Str) -> GuestHabits {
  match text.split(',').map(word => read_habit(word)) {
    [first, second] => GuestHabits { first, second }
    [first, second, third] => GuestHabits { first, second, third }
    else => panic("{text} isn't two or three habits")
  }
}

fn read_habit(word: Str) -> Habit {
  (from, some(to)) = word.cut('>') else panic("{word} isn't a habit")
  Habit { from: read_picture(from), to: read_picture(to) }
}

fn read_picture(name: Str) -> Picture {
  Picture.from_name(name) else panic("{name} isn't a picture")
}
