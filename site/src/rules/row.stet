// The loose parts between a joint's two walls. A place is where two neighbours meet, and places are
// numbered from 0 at the left wall, so the part at position 2 lies between places 2 and 3.
import json { Json }
import ./length { Length }

pub const most_parts = 8

// One of the sample's parts is known by its position in the sample's row, and keeps that look.
pub type Origin = sample(position: Size) | added(width: Length)
pub Origin is Json

pub data LoosePart is Json { name: Text, is_printed: Bool, origin: Origin }

// `clearance` is the place at which the parts are drawn apart.
pub data Row is Json { parts: List<LoosePart>, clearance: Size }
  where 1 <= parts.size <= most_parts and clearance <= parts.size
