// A part that's printed standing up comes out as a whole number of layers.
import json { Json }
import ./length

// Every length is a whole number of microns, so layers of one micron allow any size.
pub table LayerHeight | microns: Int {
  any_size            | 1
  microns_100         | 100
  microns_150         | 150
  microns_200         | 200
  microns_300         | 300
}

pub LayerHeight is Json

pub fn LayerHeight.label(self) -> Text {
  if self == :any_size { "Any size" } else { "{length.show(@microns)} mm" }
}

// At any size, there are no layers to count.
pub fn LayerHeight.layers_in(self, size: Int) -> Int? {
  if self == :any_size { none } else { size / @microns }
}

pub fn LayerHeight.round_up(self, size: Int) -> Int { size.ceil_div(@microns) * @microns }
pub fn LayerHeight.round_down(self, size: Int) -> Int { size.floor_div(@microns) * @microns }
