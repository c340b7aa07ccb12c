import ./company
import ./crew { regulars }

expect all_orders(regulars([:bram, :odile]))
  == [regulars([:bram, :odile]), regulars([:odile, :bram])]

test "a crew of n has n factorial different orders, each with everyone in it" {
  (size, count) = each((0, 1), (1, 1), (3, 6), (4, 24), (6, 720), (7, 5040))
  crew = company.everyone.first_items(size)
  orders = all_orders(crew)

  expect orders.size == count
  expect Set.of(orders).size == count
  expect orders.all(order => order.size == size and crew.all(painter => order.has(painter)))
}
