import ./crew { regulars }

// These all make a cake, a carousel, a brass band, a boat and another brass band. The desk tells
// the first from the others, and the examiner tells the last from the others.
const lookalikes: List<Order> = [
  regulars([:hattie, :pim, :ines, :cosmo]),
  regulars([:pim, :hattie, :ines, :cosmo]),
  regulars([:pim, :ines, :hattie, :cosmo]),
]

expect narrow(lookalikes, :desk, :drum) == [lookalikes[0]]
expect narrow(lookalikes, :clock, :clock) == lookalikes
expect Flat.all.filter(flat => is_telling(flat, lookalikes)) == [:desk, :examiner]

test "three suspects can take two scrapes, though a lucky one would do" {
  expect not can_settle(lookalikes, 1)
  expect can_settle(lookalikes, 2)
  expect best_scrape(lookalikes, 2) == :desk
}

test "a scrape can be wasted only if there's one to spare" {
  expect can_settle_after(:clock, lookalikes, 2)
  expect not can_settle_after(:clock, lookalikes, 1)
}

test "one suspect needs no scrape" {
  expect can_settle(lookalikes[..1], 0)
  expect best_scrape(lookalikes[..1], 3) is none
}

test "no scrapes are enough for painters who never touch the same flat" {
  expect not can_settle([regulars([:ines, :odile]), regulars([:odile, :ines])], 5)
}
