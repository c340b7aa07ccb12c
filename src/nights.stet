// The cases. This file and nights.txt give the answers away.
import ./crew { regulars }
import ./roster { Night, read_night }

pub const all: List<Night> = first_twelve + composed.lines().map(line => read_night(line))

pub type NightNumber = Int where 1 <= it <= all.size, "must be from 1 to 365"

pub fn is_last(number: NightNumber) -> Bool { number == all.size }

// A line for each night from the 13th on, which src/compose found. Players know a night by its
// number, so leave these as they are even if the composer changes.
const composed: Str = embed "nights.txt"

// These have no guests, and go from easiest to hardest.
pub const first_twelve: List<Night> = [
  Night { order: regulars([:ines, :pim, :bram, :odile]), usual_scrapes: 2 },
  Night { order: regulars([:hattie, :pim, :cosmo, :ines]), usual_scrapes: 2 },
  Night { order: regulars([:pim, :ines, :hattie, :cosmo]), usual_scrapes: 3 },
  Night { order: regulars([:cosmo, :odile, :bram, :pim, :ines]), usual_scrapes: 2 },
  Night { order: regulars([:cosmo, :ines, :tansy, :hattie, :wendell]), usual_scrapes: 2 },
  Night { order: regulars([:pim, :wendell, :ines, :cosmo, :bram]), usual_scrapes: 2 },
  Night { order: regulars([:ines, :wendell, :tansy, :pim, :bram]), usual_scrapes: 2 },
  Night { order: regulars([:ines, :pim, :tansy, :hattie, :wendell]), usual_scrapes: 2 },
  Night { order: regulars([:pim, :hattie, :ines, :wendell, :cosmo]), usual_scrapes: 3 },
  Night { order: regulars([:ines, :bram, :odile, :wendell, :pim]), usual_scrapes: 3 },
  Night { order: regulars([:pim, :ines, :hattie, :tansy, :bram, :cosmo]), usual_scrapes: 3 },
  Night { order: regulars([:pim, :tansy, :hattie, :ines, :wendell, :cosmo]), usual_scrapes: 3 },
]
