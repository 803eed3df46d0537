// The bags, lead and lines that the diver owns.

pub const max_bags = 6
pub const max_leads = 6
pub const max_lines = 2

pub type Bags = Int where 0 <= it <= max_bags
pub type Leads = Int where 0 <= it <= max_leads
pub type Lines = Int where 0 <= it <= max_lines

pub data Kit { bags: Bags, leads: Leads, lines: Lines }

pub const starting = Kit { bags: 4, leads: 4, lines: 2 }
