// The cases, from easiest to hardest. This file gives the answers away.
import ./orders { Order }

// Each night allows one scrape more than a perfect player might need.
pub data Night { order: Order, scrapes: Size }

pub const all: List<Night> = [
  Night { order: [:ines, :pim, :bram, :odile], scrapes: 2 },
  Night { order: [:hattie, :pim, :cosmo, :ines], scrapes: 2 },
  Night { order: [:pim, :ines, :hattie, :cosmo], scrapes: 3 },
  Night { order: [:cosmo, :odile, :bram, :pim, :ines], scrapes: 2 },
  Night { order: [:cosmo, :ines, :tansy, :hattie, :wendell], scrapes: 2 },
  Night { order: [:pim, :wendell, :ines, :cosmo, :bram], scrapes: 2 },
  Night { order: [:ines, :wendell, :tansy, :pim, :bram], scrapes: 2 },
  Night { order: [:ines, :pim, :tansy, :hattie, :wendell], scrapes: 2 },
  Night { order: [:pim, :hattie, :ines, :wendell, :cosmo], scrapes: 3 },
  Night { order: [:ines, :bram, :odile, :wendell, :pim], scrapes: 3 },
  Night { order: [:pim, :ines, :hattie, :tansy, :bram, :cosmo], scrapes: 3 },
  Night { order: [:pim, :tansy, :hattie, :ines, :wendell, :cosmo], scrapes: 3 },
]
