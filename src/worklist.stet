// The places that a search still has to look at. The lowest goes first, so that paths have met, and
// brought all of their lanes, before the search goes on from there.
import bitset { BitSet }

pub type Worklist { places: BitSet, lowest: Size }
  claim every place: Int { place >= @lowest or not @places.has(place) }

pub spec fn Worklist.has(self, place: Int) -> Bool { @places.has(place) }

pub fn Worklist.new() -> Worklist { Worklist { places: BitSet.new(), lowest: 0 } }

pub inline fn Worklist.add(edit self, place: Size) {
  claim every each: Int { @has(each) == (each == place or (old self).has(each)) }

  @places.add(place)
  @lowest = min(@lowest, place)
}

pub inline fn Worklist.pop(edit self) -> Size? {
  claim every each: Int { (old self).has(each) == (each == result or @has(each)) }
  claim every each: Int { result is not none or not @has(each) }

  @lowest = try @places.first_from(@lowest)
  @places.remove(@lowest)
  @lowest
}
