import ./company
import ./crew { Picture, habit }

test "everyone has their own quirk, and anyone who can make a cake has their own reply" {
  expect Set.of(Person.all.map(person => "{quirk(person)}")).size == Person.all.size

  bakers = company.everyone.filter(painter => {
    painter.person.is_guest or Picture.all.any(picture => habit(painter, picture) == :cake)
  })

  for baker in bakers {
    expect Person.all.count(other => reply(other) == reply(baker.person)) == 1
  }
}
