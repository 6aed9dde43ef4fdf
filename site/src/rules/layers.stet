// A part that's printed standing up comes out as a whole number of layers.
import json { Json }
import ./length { Length }

// Every length is a whole number of microns, so layers of one micron allow any size.
pub table LayerHeight | microns: Int {
  any_size            | 1
  microns_100         | 100
  microns_150         | 150
  microns_200         | 200
  microns_300         | 300
}

pub LayerHeight is Json

// The heights are written out again, so that a slip in the table can't pass for a rule.
pub spec fn LayerHeight.is_whole(self, size: Int) -> Bool {
  match self {
    :any_size => true
    :microns_100 => size % 100 == 0
    :microns_150 => size % 150 == 0
    :microns_200 => size % 200 == 0
    :microns_300 => size % 300 == 0
  }
}

pub fn LayerHeight.label(self) -> Text {
  if self == :any_size { "Any size" } else { "{length.show(@microns)} mm" }
}

// At any size, there are no layers to count.
pub fn LayerHeight.layers_in(self, size: Int) -> Int? {
  claim (result is none) == (self == :any_size)
  claim if result is some(count) and @is_whole(size) { count * @microns == size }

  if self == :any_size { none } else { size / @microns }
}

pub fn LayerHeight.round_up(self, size: Length) -> Int {
  claim @is_whole(result) and size <= result < size + @microns
  claim every other in size..result { not @is_whole(other) }

  size.ceil_div(@microns) * @microns
}

pub fn LayerHeight.round_down(self, size: Length) -> Int {
  claim @is_whole(result) and size - @microns < result <= size
  claim every other in result + 1..=size { not @is_whole(other) }

  size.floor_div(@microns) * @microns
}
