// Keys that take a new season to a known place, for any test to start from. None of them pauses.

// ## Swimming to a find

pub const to_the_bell = "a" + "s".repeat(12)
pub const to_the_hatch = "d".repeat(8) + "s".repeat(15)
pub const to_the_plate = to_the_hatch + "a".repeat(8) + "s"

// This ends on the chest's own tile. On the way, the diver waits for a while at 10 m.
fn to_the_chest(waits: Int) -> Text { "aaaa{"s".repeat(10)}{".".repeat(waits)}{"a".repeat(8)}s" }

// From beside the bell, this ends just above the chest.
pub const bell_to_chest = "w" + "a".repeat(11)

// ## Lifting the bell

// The diver holds the bell, which has just begun a gentle rise of 26 beats.
pub const riding_the_bell = to_the_bell + "bgl     "
pub const mid_lift = riding_the_bell + ".".repeat(10)
pub const bell_aboard = riding_the_bell + ".".repeat(26)

// The bell begins that rise by itself, once the diver has waited to use up some air. The diver
// stays at 12 m, where the way back takes 17.6 litres.
pub fn watching_the_bell(waits: Int) -> Text { "{to_the_bell}bl{".".repeat(waits)}     " }

// The diver is at the surface with empty hands, and the bell is 1 m down on a taut line from the
// mast.
pub const bell_on_the_mast = riding_the_bell + "dddd" + ".".repeat(10) + "tyyyyy.....wk"

// The same, after venting this many puffs from its bag and filling it again each time.
pub fn after_wasting(puffs: Int) -> Text { bell_on_the_mast + "v ".repeat(puffs) }

pub const out_of_air = after_wasting(392)

// ## A beat before something surfaces
// Each of these first waits under water for a while, to use up some air.

pub fn bell_landing(waits: Int) -> Text { watching_the_bell(waits) + ".".repeat(25) }

pub fn bell_spill(waits: Int) -> Text { "{to_the_bell}b{".".repeat(waits)}     {".".repeat(11)}" }

pub fn double_landing(waits: Int) -> Text { two_rising(head_start: 49, waits) + ".".repeat(25) }

// ## Other loads

// The chest and the bell are both on their way up. With a head start of 49 beats they land
// together, and with more the chest lands first.
pub fn two_rising(head_start: Int, waits: Int = 0) -> Text {
  "{to_the_chest(waits)}gb    ddd {".".repeat(head_start)}dddddgdddbl{".".repeat(10)}     "
}

// The diver holds the plate, which will be pinned to the ceiling in two beats.
pub const plate_rising_fast = to_the_plate + "bbg" + " ".repeat(11)

// From the chest's tile, this sets it down on the bell's with four bags, still in hand.
const carry_the_chest = "gbbbb    ddd  .v.dddddddvz"
pub const chest_on_bare_bell = to_the_chest(waits: 0) + carry_the_chest
pub const chest_on_leaded_bell = to_the_bell + "lw" + bell_to_chest + "s" + carry_the_chest
