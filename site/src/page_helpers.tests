// Steps that the page's tests share.
import json
import test_tabs { BrowserTab, open_blank_tab }
import ./rules/game { Game }
import ./rules/panel { Panel }

// A game for the lake, with this glass already laid.
pub fn game_with(panel: Panel, seed: Int = 1) -> Game {
  text = json.fill(`{"order": "lake", "seed": ?, "panel": ?, "trays": []}`, seed, panel)
  json.try_decode<Game>(text) else panic("that isn't a game")
}

pub fn open_game(game: Game) -> BrowserTab {
  tab = open_blank_tab()
  tab.store(:local, "game", json.encode(game))
  tab.visit("/")
  tab
}
