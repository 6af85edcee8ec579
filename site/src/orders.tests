test "between two frames, a run of Fresh ink counts as one, and every other order is kept" {
  var waiting = List<Order>()
  for order in [Order.fresh_ink, :fresh_ink, :fresh_ink, :undo, :undo, :fresh_ink] {
    order.join(edit waiting)
  }

  expect waiting == [:fresh_ink, :undo, :undo, :fresh_ink]
}
