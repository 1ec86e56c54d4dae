// What a plan's steps would cost, and the company as they'd leave it, however long they had to
// wait.
import ../rules/places { hoard }
import ./game { Game }
import ./orders
import ./plan { Item, Plan }
import ./step { NoOrder, Step }

// A sale costs less than nothing.
pub type Quote = costs(Int) | no_order(NoOrder)

pub data Line { item: Item, quote: Quote }

pub type Draft { pub readonly company: Game, pub readonly lines: List<Line> }

pub fn Draft.new(game: Game, plan: Plan) -> Draft {
  var company = Game { ..game, deepest: hoard }
  var lines = List<Line>()
  for item in plan.items {
    lines.push(Line { item, quote: pencil_in(edit company, item.step) })
  }

  Draft { company, lines }
}

// A draft pays for nothing and waits for nothing, so the books and the baskets don't come into it.
fn pencil_in(edit company: Game, step: Step) -> Quote {
  order = step.order(company) catch why { return :no_order(why) }
  price = orders.price(company, order) else panic("a draft has reached every landing")
  company = orders.as_if_given(company, order)
  :costs(price)
}

pub fn Draft.total(self) -> Int {
  @lines.sum(line => if line.quote is :costs(price) { price } else { 0 })
}
