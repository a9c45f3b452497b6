// A number for each place in a sequence, all of which can be wiped back to 0 at once. So a search
// that reaches few places can be run for each duty, and never has to pass over the whole sequence.
import ./sequence { Target }

// A failure that was caught doesn't count for `has_failed`.
pub data Place { at: Target, has_failed: Bool }

// A number is stored as a height above `floor`, so raising the floor past them all wipes them.
pub type Slate { heights: List<[Int; 2]>, floor: Size }

pub fn Slate.new(code_size: Size) -> Slate {
  Slate { heights: List.filled(code_size, [0; 2]), floor: 0 }
}

pub fn Slate.covers(self, place: Place) -> Bool { 0 <= place.at < @heights.size }

pub fn Slate.get(self, place: Place) -> Int {
  max(@heights[place.at][Int(place.has_failed)], @floor) - @floor
}

pub spec fn Slate.is_below(self, limit: Int) -> Bool {
  every place: Place { not @covers(place) or @get(place) < limit }
}

pub inline fn Slate.put(edit self, place: Place, number: Int) {
  @heights[place.at][Int(place.has_failed)] = @floor + number
}

pub fn Slate.wipe(edit self, limit: Size) {
  proved require @is_below(limit)
  claim every place: Place { not @covers(place) or @get(place) == 0 }

  @floor += limit
}
