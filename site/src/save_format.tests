import json

test "the past panels read back from a save as they were" (
  scrapped: List<(Int, u16)>,
  sold: List<(Int, u16)>?,
  lost: List<(Int, u16)>,
  has_unnamed_loss: Bool,
  forgiven: Int,
) {
  past = PastPanels {
    scrapped: costs_of(scrapped),
    sold: sold.map(panels => costs_of(panels)),
    lost: costs_of(lost),
    has_unnamed_loss,
    forgiven,
  }

  text = json.encode(Save(Game(:lake, 1), Map(), past))
  expect json.decode<Save>(text).past_panels() == past
}

fn costs_of(panels: [(Int, u16)]) -> Costs {
  Map.of(panels, ((seed, dollars)) => (id_of(seed), Int(dollars)))
}
