import ./panel { layer_count }

test "each square's shares add up to the whole of it" {
  expect each(Order.all).target().shares.all(shares => shares.sum(share => Int(share)) == 100)
}

test "every layer counts toward some square" {
  (order, layer) = (each(Order.all), each(0..layer_count))
  expect order.target().shares.any(shares => shares[layer] > 0)
}

test "the lake asks for a rose sky, plum peaks, a lemon sun, teal water and an ink shore" {
  target = Order.lake.target()
  asked = [0, 7, 9, 16, 18].map(square => target.best_pigment(square, stock(:lake)))
  expect asked == [:rose, :plum, :lemon, :teal, :ink]
}

test "each order is priced against the landscape that's painted for it" {
  order = each(Order.all)
  expect order.target().wanted[..] == order.landscape().map(layer => layer.color)
  expect Order.all.count(other => other.target() == order.target()) == 1
}
