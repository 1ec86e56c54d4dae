// A sale that the player makes by hand. Unlike her other orders, it may have to wait.
import ../rules/gear { BuiltWinch, sale_sum }
import ../rules/places { Depth }
import ../rules/treasure { Count }
import ./game { Game }
import ./orders { Order }

pub data Sale { depth: Depth, sold: BuiltWinch }

pub fn Sale.order(self) -> Order { :sell_hoist(@depth, @sold) }

pub fn Sale.sum(self) -> Count { sale_sum(@sold) }

// Says whether it has to be made or dropped now. It waits only for its basket, and there's no use
// in waiting for a hoist that's gone.
pub fn Sale.is_due(self, game: Game) -> Bool {
  orders.price(game, @order()) is none or not orders.waits_for_basket(game, @order())
}
