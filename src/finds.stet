// What there is to salvage, and where it lies. Weights are in the water, in kilograms.
import ./wreck { Column, Depth, Ship }

pub const per_wreck = 8

// The rows are in the order of their ships.
pub table Find | title: Str         | kilograms: u16 | gold: u16 | column: Column | depth: Depth {
  bell         | "ship's bell"      | 30             | 100       | 16             | 12
  sea_chest    | "captain's chest"  | 45             | 200       | 6              | 12
  plate        | "silver plate"     | 65             | 300       | 17             | 17
  strongbox    | "strongbox"        | 85             | 450       | 36             | 17
  cannon       | "bronze cannon"    | 130            | 500       | 39             | 28
  idol         | "jade idol"        | 75             | 650       | 18             | 22
  ingots       | "silver ingots"    | 115            | 800       | 22             | 22
  bullion      | "gold bullion"     | 170            | 2000      | 9              | 27
  lantern      | "ship's lantern"   | 40             | 200       | 20             | 17
  pewter       | "pewter service"   | 60             | 300       | 15             | 22
  swivel_gun   | "swivel gun"       | 70             | 400       | 32             | 22
  chart_chest  | "chart chest"      | 55             | 500       | 38             | 13
  cross        | "altar cross"      | 90             | 900       | 22             | 27
  pearls       | "cask of pearls"   | 80             | 1000      | 30             | 27
  reales       | "chest of reales"  | 140            | 1200      | 13             | 33
  madonna      | "golden madonna"   | 220            | 3000      | 24             | 33
  binnacle     | "brass binnacle"   | 45             | 300       | 18             | 15
  samovar      | "silver samovar"   | 55             | 400       | 5              | 20
  mail_chest   | "mail chest"       | 70             | 500       | 7              | 25
  bust         | "marble bust"      | 95             | 700       | 34             | 28
  propeller    | "bronze propeller" | 160            | 1000      | 21             | 38
  safe         | "purser's safe"    | 120            | 1100      | 34             | 23
  diamonds     | "diamond case"     | 60             | 2000      | 38             | 33
  sovereigns   | "sovereign chest"  | 270            | 4000      | 36             | 38
}

pub fn Find.ship(self) -> Ship { Ship.all[Int(self) / per_wreck] }

// Its position among its own wreck's finds.
pub fn Find.place(self) -> Size { Int(self) % per_wreck }

pub fn in_wreck(ship: Ship) -> List<Find> {
  List.filled_by(per_wreck, place => Find.all[Int(ship) * per_wreck + place])
}

pub fn total_gold(ship: Ship) -> Int { in_wreck(ship).sum(find => Int(find.gold)) }

expect Find.all.size == Ship.all.size * per_wreck
