// Which way to go through a list, such as the menu or the replay's waves.
pub table Neighbor | offset: Int {
  previous         | -1
  next             | 1
}

// The neighbor's position in a list that wraps around.
pub fn Neighbor.in_ring(self, position: Size, count: Size) -> Size {
  (position + @offset).floor_mod(count)
}
