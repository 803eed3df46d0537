// The port between two wrecks, and what can be bought there.
import bytes { Bytes }
import ./air { Amount }
import ./kit { Kit }
import ./rules

// The harbour makes a diver's air up to this, and gives a bag to one who has none.
pub const least_air = 2000 * air.litre
const air_lot = 1000 * air.litre

pub table Ware | key: Char | title: Str        | price: u16 | limit: Str {
  bag          | '1'       | "a bag"           | 800        | "{kit.max_bags} bags"
  lead         | '2'       | "a block of lead" | 100        | "{kit.max_leads} blocks of lead"
  line         | '3'       | "a line"          | 100        | "{kit.max_lines} lines"
  air          | '4'       | "1,000 L of air"  | 200        | "{(air.max_supply / air.litre).with_commas()} L of air"
}

// What's carried from one wreck to the next.
pub data Stores { kit: Kit, air: Amount }

pub type Refusal = too_dear(Ware) | at_limit(Ware) | nothing_to_undo | not_in_port

pub fn Refusal.message(self) -> Text {
  match self {
    :too_dear(ware) => "You can't afford {ware.title}. It costs {ware.price} gold."
    :at_limit(ware) => "That would pass the limit. The most you can own is {ware.limit}."
    :nothing_to_undo => "There's nothing to undo. Only this visit's purchases can go back."
    :not_in_port => "You aren't in port."
  }
}

// One visit. What was bought is kept apart from what the diver came with, so that undoing a
// purchase only has to forget it.
pub type Visit { arrived_with: Stores, pub readonly bought: List<Ware> = [] }
  // Nobody sails with less than 2,000 litres and a bag, or with more than the limits.
  claim @arrived_with.air >= 20_000 and @arrived_with.kit.bags >= 1
  claim @arrived_with.kit.bags + @bought.count(ware => ware == :bag) <= 6
  claim @arrived_with.kit.leads + @bought.count(ware => ware == :lead) <= 6
  claim @arrived_with.kit.lines + @bought.count(ware => ware == :line) <= 2
  claim @arrived_with.air + 10_000 * @bought.count(ware => ware == :air) <= 160_000

pub Visit is Bytes

pub fn Visit.new(left: Stores) -> Visit {
  claim result.bought.is_empty()
  claim result.stores().air == max(left.air, 20_000)
  claim result.stores().kit == Kit { ..left.kit, bags: max(left.kit.bags, 1) }

  owned = Kit { ..left.kit, bags: max(left.kit.bags, 1) }
  Visit { arrived_with: Stores { kit: owned, air: max(left.air, least_air) } }
}

fn Visit.count_of(self, ware: Ware) -> Size { @bought.count(other => other == ware) }

pub fn Visit.stores(self) -> Stores {
  owned = Kit {
    bags: @arrived_with.kit.bags + @count_of(:bag),
    leads: @arrived_with.kit.leads + @count_of(:lead),
    lines: @arrived_with.kit.lines + @count_of(:line),
  }

  Stores { kit: owned, air: @arrived_with.air + air_lot * @count_of(:air) }
}

// What this visit's purchases come to.
pub fn Visit.bill(self) -> Int {
  claim never panics

  Ware.all.sum(ware => Int(ware.price) * @count_of(ware))
}

fn Stores.has_room_for(self, ware: Ware) -> Bool {
  match ware {
    :bag => @kit.bags < kit.max_bags
    :lead => @kit.leads < kit.max_leads
    :line => @kit.lines < kit.max_lines
    :air => @air + air_lot <= air.max_supply
  }
}

pub fn Visit.buy(edit self, ware: Ware, purse: Int) {
  claim succeeds == rules.can_buy(old @stores(), ware, purse)
  claim if fails { identical(self, old self) }
  claim if succeeds {
    @bill() == old @bill() + rules.price(ware) and rules.gains(old @stores(), ware, @stores())
  }

  claim if succeeds { @bought == old @bought + [ware] }

  if not @stores().has_room_for(ware) { fail Refusal.at_limit(ware) }
  if purse < ware.price { fail Refusal.too_dear(ware) }
  @bought.push(ware)
}

pub fn Visit.undo(edit self) {
  claim succeeds == not (old @bought).is_empty()
  claim if fails { identical(self, old self) }

  // The latest purchase goes back, for all that it cost.
  claim if (old @bought).last() is some(ware) {
    old @bought == @bought + [ware]
      and @bill() == old @bill() - rules.price(ware)
      and rules.gains(@stores(), ware, old @stores())
  }

  if @bought.pop() is none { fail Refusal.nothing_to_undo }
}

test "the harbour makes the air up to 2,000 L and the bags up to one, and nothing else" {
  bare = Kit { bags: 0, leads: 0, lines: 0 }
  expect Visit.new(Stores { kit: bare, air: each(0, 19_999, 20_000) }).stores()
    == Stores { kit: Kit { ..bare, bags: 1 }, air: 20_000 }

  enough = Stores { kit: Kit { ..bare, bags: each(1, 2) }, air: 20_001 }
  expect Visit.new(enough).stores() == enough
}

test "each ware has its price, and can be bought up to its limit" {
  (ware, price, times) =
    each((Ware.bag, 800, 5), (Ware.lead, 100, 6), (Ware.line, 100, 2), (Ware.air, 200, 14))
  var visit = Visit.new(Stores { kit: Kit { bags: 0, leads: 0, lines: 0 }, air: 0 })
  expect visit.buy(ware, price - 1) fails :too_dear(_)
  for _ in 0..times { visit.buy(ware, price) }
  expect visit.bill() == price * times
  expect visit.buy(ware, each(0, price)) fails :at_limit(_)
}

test "air that would pass the limit by a tenth of a litre is refused" {
  var visit = Visit.new(Stores { kit: kit.starting, air: 150_001 })
  expect visit.buy(:air, 200) fails :at_limit(_)
}

test "undoing retraces the purchases, and then is refused" (left: Stores, wares: List<Ware>) {
  var visit = Visit.new(left), earlier = List<Visit>()
  for ware in wares {
    before = copy visit
    visit.buy(ware, 800) catch _ { continue }
    earlier.push(before)
  }

  for before in reverse earlier {
    visit.undo()
    expect visit == before
  }

  expect visit.undo() fails :nothing_to_undo
}
