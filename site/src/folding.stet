// Which sections of the queue she has unfolded, and which cages the folded ones keep showing. It's
// this window's own, and isn't saved.
import ./focus
import ./rules/sections { Section }

var unfolded = Set<Section>()

// The cage that she last picked, held or released by the keyboard. Each folded section has its own
// note of that, since pressing a section's button forgets it there alone.
var moved = Map<Section, Int>()

pub fn is_unfolded(section: Section) -> Bool { @unfolded.has(section) }

// The cages that folding mustn't hide: the one that she moved, and the one that has the focus.
pub fn kept_in(section: Section) -> List<Int> {
  if is_unfolded(section) { return [] }
  [@moved.get(section), focus.cage_id].filter_map(id => id)
}

pub fn toggle(section: Section) {
  if is_unfolded(section) { _ = @unfolded.swap_remove(section) } else { _ = @unfolded.add(section) }

  _ = @moved.swap_remove(section)
}

// Keeps showing this cage, if there is one, in place of the last that she moved.
pub fn keep_moved(id: Int?) {
  @moved = Map()
  cage = id else return
  for section in sections.foldable {
    if not is_unfolded(section) { @moved[section] = cage }
  }
}

pub fn reset() {
  @unfolded = Set()
  @moved = Map()
}
