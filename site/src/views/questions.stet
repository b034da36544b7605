// What the player is asked before a panel is thrown away.
import widgets/dialog
import ../rules/game { Game }

pub fn confirm_scrapping(game: Game) -> Bool {
  await dialog.confirm(
    "Scrap the panel that you're working on?",
    detail: "It won't be sold, or kept in your gallery.{loss(game)}",
    accept: "Scrap it",
    decline: "Keep working",
    is_destructive: true,
  )
}

pub fn confirm_starting_over(game: Game) -> Bool {
  await dialog.confirm(
    "Start this panel over?",
    detail: "Its glass will be cleared away, and its first three trays will come back.{loss(game)}",
    accept: "Clear it",
    decline: "Keep working",
    is_destructive: true,
  )
}

fn loss(game: Game) -> Text {
  bill = game.supply_bill()
  if bill > 0 {
    " The ${bill.with_commas()} that you spent on its supplies will be lost."
  } else {
    ""
  }
}
