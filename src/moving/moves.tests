test "an order has each position once" {
  order = [u64(each(0..4)), u64(each(0..4)), u64(each(0..4))]
  var scratch = [u8(0xff); 3]
  expect check_order(order, edit scratch) == (order.sorted() == [0, 1, 2])
}
