// Says when a list or a map should hand back its spare room. Neither does so by itself, so a heap's
// records would stay at the size of its worst day.

// There's little to gain from shrinking fewer items than this.
const few = 16

pub type HighWater { most: Size = 0 }

pub fn HighWater.new() -> HighWater { HighWater {} }

// Call this after each removal. It's true once three quarters of the items have gone, so those
// removals pay for moving the rest.
pub fn HighWater.should_shrink(edit self, items_left: Size) -> Bool {
  @most = max(@most, items_left)
  if @most < few or items_left > @most / 4 { return false }
  @most = items_left
  true
}
