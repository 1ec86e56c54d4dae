// What a plan's steps would cost, and the company as they'd leave it, however long they had to
// wait.
import ../rules/gear { sale_sum }
import ../rules/places { hoard }
import ./game { Game }
import ./orders
import ./plan { Item, Plan }
import ./step { Quote, Step }

pub data Line { item: Item, quote: Quote }

pub type Draft { pub readonly company: Game, pub readonly lines: List<Line> }

pub fn Draft.new(game: Game, plan: Plan) -> Draft {
  var company = Game { ..game, deepest: hoard }
  var lines = List<Line>()
  for item in plan.items {
    lines.push(Line { item, quote: pencil_in(edit company, item.step) })
  }

  Draft { company, lines }
}

// A draft pays for nothing and waits for nothing, so the books and the baskets don't come into it.
fn pencil_in(edit company: Game, step: Step) -> Quote {
  order = step.order(company) catch why { return :no_order(why) }
  price = orders.price(company, order) else panic("a draft has reached every landing")
  company = orders.as_if_given(company, order)
  if order is :sell_hoist(_, sold) { :pays(sale_sum(sold)) } else { :costs(price) }
}

pub fn Draft.total(self) -> Int {
  @lines.sum(line => line.quote.cost() - line.quote.proceeds())
}
