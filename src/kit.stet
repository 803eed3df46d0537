// The bags, lead and lines that the diver owns.

pub const max_bags = 6
pub const max_leads = 6
pub const max_lines = 2

pub type Bags = Int where 0 <= it <= max_bags
pub type Leads = Int where 0 <= it <= max_leads
pub type Lines = Int where 0 <= it <= max_lines

pub data Kit { bags: Bags, leads: Leads, lines: Lines }

pub const starting = Kit { bags: 4, leads: 4, lines: 2 }

pub fn Kit.in_words(self) -> Text {
  lead = @leads.with_noun("block of lead", "blocks of lead")
  "{@bags.with_noun("bag", "bags")}, {lead} and {@lines.with_noun("line", "lines")}"
}

expect starting.in_words() == "4 bags, 4 blocks of lead and 2 lines"
expect Kit { bags: 1, leads: 1, lines: 0 }.in_words() == "1 bag, 1 block of lead and 0 lines"
