// The loose parts between a joint's two walls. A place is where two neighbours meet, and places are
// numbered from 0 at the left wall, so the part at position 2 lies between places 2 and 3.
import json { Json }
import ./length { Length }

pub const most_parts = 8
const longest_name = 20

// One of the sample's parts is known by its position in the sample's row, and keeps that look.
pub type Origin = sample(position: Size) | added(width: Length)
pub Origin is Json

pub data LoosePart is Json { name: Text, is_printed: Bool, origin: Origin }

// `clearance` is the place at which the parts are drawn apart.
pub data Row is Json { parts: List<LoosePart>, clearance: Size }
  where 1 <= parts.size <= most_parts and clearance <= parts.size

pub table Refusal | message: Str {
  no_name         | "Give the part a name."
  long_name       | "A name can have 20 characters at most."
  broken_name     | "A name has to be on one line."
  taken_name      | "Another part in this joint has that name."
  full_row        | "A row can have eight parts at most. Remove one to make room."
  last_part       | "A row needs at least one part, so the last can't be removed."
  at_wall         | "That part is already next to the wall."
}

// Why a name that's already trimmed won't do beside the other parts' names.
pub fn fault_in(name: Str, others: [Text]) -> Refusal? {
  if name.is_empty() { return :no_name }
  if name.char_count() > longest_name { return :long_name }
  if name.has('\n') or name.has('\r') { return :broken_name }
  if others.any(other => other.equals_no_case_ascii(name)) { return :taken_name }
  none
}
