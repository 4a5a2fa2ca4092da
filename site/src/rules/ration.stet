// How many snips each player has, in a game where they're rationed.
import ./heap { Side }

pub const largest_ration = 5
pub type Ration = Int where 0 <= it <= largest_ration

// A lift of this many pieces, or more, wins a snip back.
pub const big_load = 3

pub data Rations { left: Ration, right: Ration }

pub const usual_rations = Rations { left: 2, right: 2 }

// A player's snips are never below zero, or above their ration.
pub data Stock { snips: Ration, ration: Ration } where snips <= ration

pub data Stocks { left: Stock, right: Stock }

pub fn Stocks.full(rations: Rations) -> Stocks {
  Stocks {
    left: Stock { snips: rations.left, ration: rations.left },
    right: Stock { snips: rations.right, ration: rations.right },
  }
}

pub fn Stocks.of(self, side: Side) -> Stock {
  if side == :left { @left } else { @right }
}

// What a move does about its player's snips, and what that adds to them.
pub table Toll | change: Int {
  spent        | -1
  free         | 0
  won_back     | 1
}

pub fn Stocks.after(self, side: Side, toll: Toll) -> Stocks {
  require 0 <= @of(side).snips + toll.change <= @of(side).ration

  stock = Stock { ..@of(side), snips: @of(side).snips + toll.change }
  if side == :left { Stocks { ..self, left: stock } } else { Stocks { ..self, right: stock } }
}
