import ./crew { regulars }

test "a line has the scrapes, the order and each guest's habits" {
  line = "3 ines greta:desk>goose,goose>cake pim yusuf:clock>drum,exam_paper>moon,boat>brass_band"
  night = read_night(line)
  expect night.usual_scrapes == 3
  expect crew.people(night.order) == [:ines, :greta, :pim, :yusuf]
  expect habit(night.order[1], :goose) == :cake and habit(night.order[3], :boat) == :brass_band
  expect night.line() == line
}

test "any painter is read back with the habits that they had" (painter: Painter) {
  line = Night { order: regulars([:bram]) + [painter], usual_scrapes: 2 }.line()
  again = read_night(line).order[1]
  expect again.person == painter.person
  expect Picture.all.all(picture => habit(again, picture) == habit(painter, picture))
}
