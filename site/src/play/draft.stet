// What a plan's steps would cost, and the company as they'd leave it, however long they had to
// wait.
import ../rules/places { hoard }
import ../rules/treasure { Count }
import ./game { Game }
import ./orders
import ./plan { Item, Plan }
import ./step { Obstacle }

pub type Quote = costs(Count) | already_owned | impossible(Obstacle)

pub data Line { item: Item, quote: Quote }

pub type Draft { pub readonly company: Game, pub readonly lines: List<Line> }

pub fn Draft.new(game: Game, plan: Plan) -> Draft {
  var company = Game { ..game, deepest: hoard }
  var lines = List<Line>()
  for item in plan.items {
    quote: Quote = match item.step.standing(company) {
      :ready(order, price) | :waiting_for_crowns(order, price) => {
        company = orders.as_if_given(company, order)
        :costs(price)
      }
      :already_owned => :already_owned
      :impossible(obstacle) => :impossible(obstacle)
      :waiting_for_landing(_) => panic("a draft has reached every landing")
    }

    lines.push(Line { item, quote })
  }

  Draft { company, lines }
}

pub fn Draft.total(self) -> Int {
  @lines.sum(line => if line.quote is :costs(price) { price } else { 0 })
}
