// What the player is asked before a panel is thrown away.
import widgets/dialog
import ../bench
import ../moves
import ../rules/game { Game, PanelId }
import ../rules/orders { Order }

// What's to take the panel's place.
pub type Plan = start_over | scrap_for(Order)

data Question { panel: PanelId, plan: Plan }

// Asks about the panel on the bench, carries out the plan if the player agrees, and then calls
// `on.done`.
pub helper asker(on.done) {
  var question: Question? = none
  live is_open = @question is some(question) and bench.at_stake == question.panel
  live bill = bench.game.supply_bill()

  pub fn ask(plan: Plan) { @question = Question { panel: bench.game.id(), plan } }

  // Another tab can play on meanwhile. The question goes with its panel, and is put afresh if the
  // sum in it changes.
  task await_answer {
    restart on @is_open, @bill

    if @is_open and copy @question is some(question) {
      game = copy bench.game
      match question.plan {
        :start_over => if await confirm_starting_over(game) {
          moves.start_over(game.id())
          await on.done()
        }
        // The order book stays open if a missed move means that no order was started.
        :scrap_for(order) => if await confirm_scrapping(game) {
          if moves.start(order, scrapping: game.id()) { await on.done() }
        }
      }
    }

    @question = none
  }
}

fn confirm_scrapping(game: Game) -> Bool {
  await dialog.confirm(
    "Scrap the panel that you're working on?",
    detail: "It won't be sold, or kept in your gallery.{loss(game)}",
    accept: "Scrap it",
    decline: "Keep working",
    is_destructive: true,
  )
}

fn confirm_starting_over(game: Game) -> Bool {
  await dialog.confirm(
    "Start this panel over?",
    detail: "Its glass will be cleared away, and its first three trays will come back.{loss(game)}",
    accept: "Clear it",
    decline: "Keep working",
    is_destructive: true,
  )
}

fn loss(game: Game) -> Text {
  bill = game.supply_bill()
  if bill > 0 {
    " The ${bill.with_commas()} that you spent on its supplies will be lost."
  } else {
    ""
  }
}
