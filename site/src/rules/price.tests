import ./color { Pigment }
import ./melt
import ./orders { Order }
import ./panel { Glass, Scoop }
import ./samples { all_amber, amber_target, cracked, panel_of }

fn fired_once(panel: Panel) -> Panel { melt.blend(panel, all_amber) }

expect appraise(Panel {}, amber_target) == Offer { piece: [], dollars: 0 }
expect appraise(panel_of(["amber1 amber1"]), amber_target).dollars == 0

test "two perfect squares fetch $20, and $28 after a second firing" {
  once = fired_once(panel_of(["amber1 amber1"]))
  expect appraise(once, amber_target).dollars == 20
  expect appraise(fired_once(once), amber_target).dollars == 28
}

test "the largest piece is priced, even if a smaller one is worth more" {
  panel = fired_once(cracked(panel_of(["amber1 amber1 ink2 ink2 ink2"]), [(1, 2)]))
  expect appraise(panel, amber_target) == Offer { piece: [2, 3, 4], dollars: 0 }
}

test "of two pieces of one size, the buyer takes the dearer" {
  row = each("ink1 ink1 amber2 amber2", "amber2 amber2 ink1 ink1")
  expect appraise(fired_once(cracked(panel_of([row]), [(1, 2)])), amber_target).dollars == 20
}

test "each layer counts for its share of a square" {
  var target = amber_target
  target.wanted[1] = Pigment.teal.color
  target.shares[0] = [30, 70, 0, 0, 0, 0, 0, 0]
  expect likeness(panel_of(["amber1"]), target, 0) == 30
  expect likeness(panel_of(["teal1"]), target, 0) == 70
  expect mean_likeness(panel_of(["teal1 amber1"]), target, [0, 1]) == 85
}

test "no color in stock is more like a square than the one that the square asks for" {
  (order, square) = (each(Order.all), each(0..square_count))
  (target, stock) = (order.target(), orders.stock(order))
  best = stock.map(pigment => likeness(lone(pigment, square), target, square)).max()
  expect likeness(lone(target.best_pigment(square, stock), square), target, square) == best
}

fn lone(pigment: Pigment, square: Square) -> Panel {
  var panel = Panel {}
  panel.squares[square] = Glass(Scoop { pigment, expansion: 1 })
  panel
}

// Lemon is off by (5, 68, 54), whose squares add up to 7,565. That's 44% of 16,900.
expect likeness(panel_of(["lemon1"]), amber_target, 0) == 56

test "a firing in which nothing cracks never lowers the offer" (panel: Panel, order: Order) {
  target = order.target()
  expect appraise(melt.blend(panel, target.wanted), target).dollars
    >= appraise(panel, target).dollars
}

test "sweeping away all the other glass leaves the offer as it was" (panel: Panel, order: Order) {
  offer = appraise(panel, order.target())
  var swept = Panel { cracks: panel.cracks }
  for square in offer.piece { swept.squares[square] = panel.squares[square] }
  expect appraise(swept, order.target()) == offer
}

expect [199, 200, 319, 320, 439, 440].map(dollars => stars(dollars)) == [0, 1, 1, 2, 2, 3]
