// What there is to salvage, and where it lies. Weights are in the water, in kilograms.
import ./wreck { Column, Depth }

pub table Find | title: Str        | kilograms: u8 | gold: u16 | column: Column | depth: Depth {
  bell         | "ship's bell"     | 30            | 100       | 16             | 12
  sea_chest    | "captain's chest" | 45            | 200       | 6              | 12
  plate        | "silver plate"    | 65            | 300       | 17             | 17
  strongbox    | "strongbox"       | 85            | 450       | 36             | 17
  cannon       | "bronze cannon"   | 130           | 500       | 39             | 28
  idol         | "jade idol"       | 75            | 650       | 18             | 22
  ingots       | "silver ingots"   | 115           | 800       | 22             | 22
  bullion      | "gold bullion"    | 170           | 2000      | 9              | 27
}

pub const total_gold = Find.all.sum(find => Int(find.gold))
