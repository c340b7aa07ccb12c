// A night's case, and the line that it's written as, such as
//
//     3 ines greta:desk>goose,goose>cake pim
//
// That's the usual count of scrapes, and then the true order, with each guest's habits.
import ./crew { GuestHabits, Habit, Painter, Person, Picture, habit }
import ./orders { Order }

pub data Night { order: Order, usual_scrapes: Size }

// A night's usual count is this many more than a perfect player might need.
const spare_scrapes = 1

pub fn Night.with_spare(take order: Order, needed_scrapes: Size) -> Night {
  Night { order, usual_scrapes: needed_scrapes + spare_scrapes }
}

fn Night.needed_scrapes(self) -> Int { @usual_scrapes - spare_scrapes }

pub type ScrapeCount = Int where 1 <= it <= 5, "must be from 1 to 5"

// A player may choose the count, but never gets so few that they could be left to guess.
pub fn Night.starting_scrapes(self, chosen: ScrapeCount?) -> Size {
  count = chosen else return @usual_scrapes
  max(count, @needed_scrapes())
}

pub fn Night.line(self) -> Text {
  "{@usual_scrapes} {@order.map(painter => painter_word(painter)).join(" ")}"
}

fn painter_word(painter: Painter) -> Text {
  if not painter.person.is_guest { return painter.person.name }
  habits = Picture.all.filter_map(from => habit(painter, from).map(to => "{from.name}>{to.name}"))
  "{painter.person.name}:{habits.join(",")}"
}

// Lines are only read while the game is built, so a bad one stops the build.
pub fn read_night(line: Str) -> Night {
  words = line.words().list()
  usual_scrapes = words[0].to_int() else panic("{line} doesn't start with a count of scrapes")
  Night { order: words[1..].map(word => read_painter(word)), usual_scrapes }
}

fn read_painter(word: Str) -> Painter {
  (name, habits) = word.cut(':')
  person = Person.from_name(name) else panic("{name} isn't a painter")
  Painter { person, guest_habits: habits.map(text => read_habits(text)) }
}

fn read_habits(text: Str) -> GuestHabits {
  match text.split(',').map(word => read_habit(word)) {
    [first, second] => GuestHabits { first, second }
    [first, second, third] => GuestHabits { first, second, third }
    else => panic("{text} isn't two or three habits")
  }
}

fn read_habit(word: Str) -> Habit {
  (from, some(to)) = word.cut('>') else panic("{word} isn't a habit")
  Habit { from: read_picture(from), to: read_picture(to) }
}

fn read_picture(name: Str) -> Picture {
  Picture.from_name(name) else panic("{name} isn't a picture")
}
