// How a game is written down. Earlier versions of the page wrote fewer of these fields, or just a
// Game, and one that's still open in another tab has to read what this one writes.
import format { Flat }
import json { Json }
import ./gallery
import ./rules/game { Game, PanelId, id_of, seed_of }
import ./rules/purse { Costs, PastPanels }

// It's all one write, so a panel that's scrapped is always kept either as a game or as a cost.
pub data Save is Json {
  game: Flat<Game>,
  // The gallery is saved apart from the game, and may fall behind. These are the sales that it may
  // lack, so that the game can't come back without them.
  unfiled_sales: Map<PanelId, gallery.Entry> = Map(),
  // The rest is a PastPanels.
  scrapped: List<ScrappedPanel> = [],
  sold: Costs? = none,
  lost: Costs = Map(),
  forgiven: Int = 0,
}

pub data ScrappedPanel is Json { seed: Int, dollars: Int }

// `has_unnamed_loss` is written as this key in `lost`.
const unnamed_loss = "unknown"

pub fn Save.new(
  take game: Game,
  take unfiled_sales: Map<PanelId, gallery.Entry>,
  take past: PastPanels,
) -> Save {
  PastPanels { scrapped, sold, lost, has_unnamed_loss, forgiven } = take past
  var save = Save { game: Flat(game), unfiled_sales, sold, lost, forgiven }
  for id, dollars in scrapped {
    save.scrapped.push(ScrappedPanel { seed: seed_of(id), dollars })
  }

  if has_unnamed_loss { save.lost[unnamed_loss] = 0 }
  save
}

pub fn Save.past_panels(self) -> PastPanels {
  var past = PastPanels {
    sold: @sold,
    lost: @lost.filter((id, _) => id != unnamed_loss),
    has_unnamed_loss: @lost.has(unnamed_loss),
    forgiven: @forgiven,
  }

  for panel in @scrapped {
    past.scrapped.get_or_insert(id_of(panel.seed), 0) += panel.dollars
  }

  past
}
