// The expedition's one supply of air, and the account of where it has gone. Air is counted in
// tenths of a litre, as it would measure at the surface.
import bytes { Bytes }
import ./wreck { Depth }

pub const litre = 10
pub const tank_size = 1000 * litre
pub const starting_supply = 8000 * litre
pub const max_supply = 16_000 * litre

pub type Amount = Int where 0 <= it <= max_supply

// In tenths of an atmosphere. Every ten metres of water add one atmosphere.
pub fn pressure(depth: Depth) -> Int { 10 + depth }

// What the diver draws from the tank in one beat: a litre at that depth's pressure. At the surface,
// air is free.
pub fn breath(depth: Depth) -> Amount {
  if depth == 0 { 0 } else { pressure(depth) }
}

// Stored air is in the diver's `tank` or the boat's `bank`.
pub type Air {
  // What the boat sailed with.
  pub readonly supply: Amount,
  pub readonly tank: Amount,
  pub readonly bank: Amount,
  pub readonly breathed: Amount = 0,
  pub readonly bagged: Amount = 0,
  pub readonly vented: Amount = 0,
}
  // No air appears, and none goes missing.
  claim @tank + @bank + @breathed + @bagged + @vented == @supply
  claim @tank <= tank_size

pub Air is Bytes

pub fn Air.new(supply: Amount = starting_supply) -> Air {
  tank = min(tank_size, supply)
  Air { supply, tank, bank: supply - tank }
}

pub fn Air.stored(self) -> Amount { @tank + @bank }

// Returns false if the tank ran dry before the breath was done.
pub fn Air.breathe(edit self, depth: Depth) -> Bool {
  claim result == (old @tank >= breath(depth))

  drawn = min(breath(depth), @tank)
  @tank -= drawn
  @breathed += drawn
  drawn == breath(depth)
}

// Moves air from the tank into a bag.
pub fn Air.bag(edit self, amount: Amount) {
  require amount <= @tank

  @tank -= amount
  @bagged += amount
}

// Lets air out of a bag.
pub fn Air.vent(edit self, amount: Amount) {
  require amount <= @bagged

  @bagged -= amount
  @vented += amount
}

// Fills the tank from the bank, as far as that goes.
pub fn Air.top_up(edit self) {
  claim @stored() == old @stored()
  claim @tank == tank_size or @bank == 0

  moved = min(tank_size - @tank, @bank)
  @bank -= moved
  @tank += moved
}

// Writes an amount exactly, so that the figures on the screen add up.
pub fn in_litres(amount: Size) -> Text { "{amount / litre}.{amount % litre}" }

test breath {
  0  => 0
  10 => 20
  30 => 40
}

test in_litres {
  0     => "0.0"
  12345 => "1234.5"
}
