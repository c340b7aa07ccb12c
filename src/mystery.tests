import ./company
import ./crew { regulars }

// Two other orders make the same scenery as this one. The desk and the examiner tell them apart.
const truth: Order = regulars([:pim, :hattie, :ines, :cosmo])

expect Mystery.open(truth, 1) fails :too_few_scrapes
expect Mystery.open(regulars([:odile, :ines]), 5) fails :too_few_scrapes
expect Mystery.open(regulars([:odile, :bram, :odile]), 5) fails :painter_repeats
expect Mystery.open([company.greta, company.other_greta], 5) fails :painter_repeats

test "the evidence lists the crew alphabetically" {
  expect Mystery.open(truth, 2).evidence == Evidence {
    crew: regulars([:cosmo, :hattie, :ines, :pim]),
    scenery: [:cake, :carousel, :brass_band, :boat, :brass_band],
    scrapes: [],
  }
}

test "one scrape can be wasted, but not a second that's needed" {
  var mystery = Mystery.open(truth, 3)
  expect mystery.scrape(:clock).beneath == :clock
  expect mystery.scrape(:clock) fails :already_scraped(_)
  expect mystery.scrape(:blackboard) fails :too_few_would_be_left
  expect mystery.scrapes_left == 2

  expect mystery.advice() == :desk
  expect mystery.scrape(:desk).beneath == :carousel
  expect not mystery.is_settled()
  expect mystery.scrape(:examiner).beneath == :whale
  expect mystery.is_settled()
  expect mystery.scrape(:blackboard) fails :none_left
}

test "a lookalike is ruled out by the scrape that shows the difference" {
  var mystery = Mystery.open(truth, 2)
  rival: Order = regulars([:hattie, :pim, :ines, :cosmo])
  expect mystery.judge(rival) == :lookalike

  seen = mystery.scrape(:desk)
  expect mystery.judge(rival) == :against(seen)
  expect mystery.judge(regulars([:cosmo, :hattie, :ines, :pim])) == :other_scenery
  expect mystery.judge(truth) == :right
}

test "whether one lucky scrape would do depends on which order is the true one" {
  expect Mystery.open(truth, 2).outlasts_any_scrape()
  expect not Mystery.open(regulars([:hattie, :pim, :ines, :cosmo]), 2).outlasts_any_scrape()
}
