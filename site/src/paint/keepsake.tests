import ../rules/grid { seam_count }
import ../rules/orders { Order }
import ../rules/panel { Firings, Panel }

test "a story gives its own sale's firings, cracks and price" (
  order: Order,
  firings: Firings,
  cracks: [Bool; seam_count],
  dollars: u16,
) {
  words = story(Sale { order, panel: Panel { cracks }, firings, dollars }).split(' ').list()
  count = cracks.count(is_cracked => is_cracked)
  expect words[..2] == ["{firings}", if firings == 1 { "firing," } else { "firings," }]
  expect words[2..4] == ["{count}", if count == 1 { "crack," } else { "cracks," }]
  expect words[4..] == ["sold", "for", "${dollars}"]
}

test "a story adds the cost of supplies, if there were any" {
  sale = Sale { order: :lake, panel: Panel {}, firings: 1, dollars: 37 }
  expect [0, 1, 4, 60].map(supplies_used => story(Sale { ..sale, supplies_used })) == [
    "1 firing, 0 cracks, sold for $37",
    "1 firing, 0 cracks, sold for $37, supplies $5",
    "1 firing, 0 cracks, sold for $37, supplies $50",
    "1 firing, 0 cracks, sold for $37, supplies $9,150",
  ]
}
