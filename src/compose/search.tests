test "a composed night meets its brief, and is the same every time" {
  set_time_limit(120s)
  night = compose(14)
  expect night.order.size == 5 and night.usual_scrapes == 3
  expect night.order.count(painter => not painter.person.is_guest) >= 2
  expect brief.score(night.order, 2) == 0
  expect compose(14) == night
}
