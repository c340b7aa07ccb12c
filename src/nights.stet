// The cases, from easiest to hardest. This file gives the answers away.
import ./crew { regulars }
import ./roster { Night }

pub const all: List<Night> = [
  Night { order: regulars([:ines, :pim, :bram, :odile]), scrapes: 2 },
  Night { order: regulars([:hattie, :pim, :cosmo, :ines]), scrapes: 2 },
  Night { order: regulars([:pim, :ines, :hattie, :cosmo]), scrapes: 3 },
  Night { order: regulars([:cosmo, :odile, :bram, :pim, :ines]), scrapes: 2 },
  Night { order: regulars([:cosmo, :ines, :tansy, :hattie, :wendell]), scrapes: 2 },
  Night { order: regulars([:pim, :wendell, :ines, :cosmo, :bram]), scrapes: 2 },
  Night { order: regulars([:ines, :wendell, :tansy, :pim, :bram]), scrapes: 2 },
  Night { order: regulars([:ines, :pim, :tansy, :hattie, :wendell]), scrapes: 2 },
  Night { order: regulars([:pim, :hattie, :ines, :wendell, :cosmo]), scrapes: 3 },
  Night { order: regulars([:ines, :bram, :odile, :wendell, :pim]), scrapes: 3 },
  Night { order: regulars([:pim, :ines, :hattie, :tansy, :bram, :cosmo]), scrapes: 3 },
  Night { order: regulars([:pim, :tansy, :hattie, :ines, :wendell, :cosmo]), scrapes: 3 },
]
