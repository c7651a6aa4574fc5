// The parade as the server sends it to the page.
import ./sections { Centimeters, Section }

pub data Leader { id: Text, name: Text }

// A section in the lineup. `is_mine` and `may_change` are about whoever asked.
pub data Entry { key id: Text, section: Section, leader: Leader?, is_mine: Bool, may_change: Bool }

// The lineup is in the order that the sections start in.
pub data Parade { lineup: List<Entry> }

pub fn Parade.length(self) -> Centimeters { @lineup.sum(entry => entry.section.length()) }
