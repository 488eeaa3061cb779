// Finds the devices of one rack that conflict.
import ./devices { Device }

// Returns the indexes of each conflicting pair. `rack` is in order from the bottom up.
pub fn find(rack: [Frozen<Device>]) -> List<(Size, Size)> {
  proved require every i in 1..rack.size { rack[i - 1].lowest_unit() <= rack[i].lowest_unit() }

  var pairs = List<(Size, Size)>()
  for lower in 0..rack.size {
    for upper in lower + 1..rack.size {
      // The rest start higher still.
      if rack[upper].lowest_unit() > rack[lower].highest_unit() { break }
      if rack[lower].conflicts_with(rack[upper]) { pairs.push((lower, upper)) }
    }
  }

  pairs
}
