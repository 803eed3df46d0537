// Random keys, for tests that take generated input.

// Each test says which keys `choice` is among, and what it makes of `times`.
pub data Press { choice: u8, times: u8 }

pub type Presses<most> = List<Press> where it.size <= most

pub fn Press.key(self, among: Str) -> Text {
  at = @choice % among.size
  among[at..at + 1]
}

// Each of these takes one beat.
pub const playing_keys = "wasdbn vlktygh."
