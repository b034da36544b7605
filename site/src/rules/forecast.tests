import ./samples { all_amber, amber_target, panel_of }

fn after_one_firing(rows: [Str]) -> Forecast {
  panel = melt.blend(panel_of(rows), all_amber)
  next_firing(panel, amber_target, price.appraise(panel, amber_target).dollars)
}

test "matching glass is in no danger" {
  expect after_one_firing(["amber2 amber2"])
    == Forecast { dollars_if_all_hold: 28, danger: :impossible }
}

test "if one seam holds a panel together, the danger is that seam's risk" {
  difference = each(1..=5)
  danger = after_one_firing(["amber1 amber{1 + difference}"]).danger
  expect danger is :about(percent) and (percent - 10 * difference).abs() <= 5
}

test "a 1% danger is slight, and not impossible" {
  expect after_one_firing(["amber1 amber2", "amber1 amber2"]).danger == :slight
}

test "an offer of $0 has no danger, whatever its seams, but one of $1 has" {
  panel = panel_of([each("amber1 amber1", "amber1 amber6")])
  expect next_firing(panel, amber_target, 0).danger is none
  expect next_firing(panel, amber_target, 1).danger is not none
}
