// Best play, as the screens ask about it. Each level's plan is made when it's first needed, and
// then kept, so no drop has to wait for one.
import ./rules/best_play { Move, Plan }
import ./rules/breakfast { Breakfast }
import ./rules/costs { Account, Costs, Turn }
import ./rules/falls { Seen }
import ./rules/toast { Luck }

// A plan is large, so it's frozen, or each use would copy it.
live blatant = Frozen.of(Plan(:blatant))
live sneaky = Frozen.of(Plan(:sneaky))
live faint = Frozen.of(Plan(:faint))

fn plan_for(luck: Luck) -> Frozen<Plan> {
  match luck {
    :blatant => @blatant
    :sneaky => @sneaky
    :faint => @faint
  }
}

pub fn costs_of(breakfast: Breakfast) -> Costs {
  costs.of(plan_for(breakfast.seen.luck), breakfast)
}

pub fn account_of(breakfast: Breakfast) -> Account {
  costs.account(plan_for(breakfast.seen.luck), breakfast)
}

pub fn turns_of(seen: Seen) -> List<Turn> { costs.turns(plan_for(seen.luck), seen) }

pub fn best_moves(seen: Seen) -> List<Move> { plan_for(seen.luck).prices(seen).best_moves() }
