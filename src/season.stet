// A season of three wrecks, with a visit to port between them, and the account of its gold.
import bytes { Bytes }
import ./game { Action, Event, Game }
import ./harbour { Stores, Visit, Ware }
import ./rules
import ./wreck { Ship }

pub type Stage = at_sea(Game) | in_port(Visit) | over

pub type Season {
  pub readonly stage: Stage,
  // What each wreck paid, for those that have been left.
  pub readonly takings: List<u32> = [],
  // What was spent in the ports that have been left.
  settled: Size = 0,
}
  // Every wreck that has been left has paid once, and no other has.
  claim match @stage {
    :at_sea(expedition) => @takings.size == Int(expedition.ship)
    :in_port(_) => 1 <= @takings.size <= 2
    :over => @takings.size == 3
  }
  // The purse is never negative.
  claim @settled + @stage.bill() <= @takings.sum()

pub Season is Bytes

fn Stage.bill(self) -> Int {
  if self is :in_port(visit) { visit.bill() } else { 0 }
}

pub fn Season.new() -> Season { Season { stage: :at_sea(Game.new()) } }

pub fn Season.spent(self) -> Int { @settled + @stage.bill() }

pub fn Season.purse(self) -> Int {
  claim result == @takings.sum() - @spent() and result >= 0

  @takings.sum(gold => Int(gold)) - @spent()
}

// The first wreck that hasn't been left yet.
pub fn Season.ship(self) -> Ship? { Ship.all.get(@takings.size) }

pub fn Season.expedition(self) -> read Game {
  require @stage is :at_sea(_)

  :at_sea(expedition) = @stage else panic("the boat isn't at sea")
  expedition
}

pub fn Season.play(edit self, action: Action) -> ignorable List<Event> {
  claim @takings == old @takings and @spent() == old @spent()

  :at_sea(expedition) = edit @stage else fail game.Refusal.game_over
  expedition.play(action)
}

// What an expedition would put in the purse, if it were left now.
pub fn pay_for(expedition: Game) -> Int {
  if expedition.ending == :blacked_out {
    expedition.gold_aboard() / 2
  } else {
    expedition.gold_aboard()
  }
}

// Leaves a wreck for good: for the port, or after the last one, for home.
pub fn Season.leave_wreck(edit self) {
  claim succeeds
    == (old @stage is :at_sea(left) and (left.ending is not none or left.diver.depth == 0))
  claim if fails { identical(self, old self) }
  claim @spent() == old @spent()
  claim if succeeds and old @stage is :at_sea(left) {
    @takings.size == old @takings.size + 1
      and @takings[..@takings.size - 1] == old @takings
      and @takings[@takings.size - 1] == rules.pay(left)
      and match @stage {
        :at_sea(_) => false
        :in_port(visit) => visit.bought.is_empty() and rules.arrives_with(left, visit.stores())
        :over => true
      }
  }

  :at_sea(left) = @stage else fail game.Refusal.game_over
  if left.ending is none and not left.is_surfaced() { fail game.Refusal.under_water }

  stores = Stores { kit: left.spare_kit(), air: left.air.stored() }
  @takings.push(u32(pay_for(left)))
  @stage = if @takings.size == Ship.all.size { :over } else { :in_port(Visit.new(stores)) }
}

pub fn Season.buy(edit self, ware: Ware) {
  claim succeeds
    == (old @stage is :in_port(visit) and rules.can_buy(visit.stores(), ware, old @purse()))
  claim if fails { identical(self, old self) }
  claim @takings == old @takings
  claim if succeeds { @spent() == old @spent() + rules.price(ware) }
  claim if succeeds and old @stage is :in_port(before) {
    @stage is :in_port(after)
      and after.bought == before.bought + [ware]
      and rules.gains(before.stores(), ware, after.stores())
  }

  gold = @purse()
  :in_port(visit) = edit @stage else fail harbour.Refusal.not_in_port
  visit.buy(ware, gold)
}

pub fn Season.undo(edit self) {
  claim succeeds == (old @stage is :in_port(visit) and not visit.bought.is_empty())
  claim if fails { identical(self, old self) }
  claim @takings == old @takings
  claim if old @stage is :in_port(before) and before.bought.last() is some(ware) {
    @spent() == old @spent() - rules.price(ware)
      and @stage is :in_port(after)
      and before.bought == after.bought + [ware]
      and rules.gains(after.stores(), ware, before.stores())
  }

  :in_port(visit) = edit @stage else fail harbour.Refusal.not_in_port
  visit.undo()
}

// Sails for the next wreck, after which this visit's purchases can't be undone.
pub fn Season.sail(edit self) {
  claim succeeds == (old @stage is :in_port(_))
  claim if fails { identical(self, old self) }
  claim @takings == old @takings and @spent() == old @spent()
  claim if old @stage is :in_port(visit) {
    @stage is :at_sea(expedition) and rules.sails_with(visit.stores(), expedition)
  }

  :in_port(visit) = @stage else fail harbour.Refusal.not_in_port
  stores = visit.stores()
  @settled += visit.bill()
  @stage = :at_sea(Game.new(Ship.all[@takings.size], stores.kit, stores.air))
}
