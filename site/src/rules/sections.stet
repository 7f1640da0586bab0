// The headings that the queue is shown under. Nothing here changes what the dock does.
import ./catalog { Sku }
import ./queue { Line }

const shown_when_folded = 5

// These are the queue's lanes, with the one by value split in two.
pub type Section = overdue | rushed | picked | by_value | no_shortage | held

pub fn in_order(protects_refunds: Bool) -> List<Section> {
  claim is_permutation(result, Section.all)

  if protects_refunds { return Section.all }
  [:overdue, :picked, :rushed, :by_value, :no_shortage, :held]
}

// `place` is the cage's position in the whole queue, from 0.
pub data Placed { key id: Int, place: Int, line: Line }

pub fn section_of(line: Line) -> Section {
  claim (result == :no_shortage) == (line.lane == :by_value and line.credits.size == 0)
  claim result == :no_shortage or result.name == line.lane.name

  match line.lane {
    :overdue => :overdue
    :picked => :picked
    :rushed => :rushed
    :by_value => if line.credits.is_empty() { :no_shortage } else { :by_value }
    :held => :held
  }
}

pub fn cages_in(section: Section, lines: [Line]) -> List<Placed> {
  // It has just that section's cages, in the queue's order and with their places in it.
  claim result.map(cage => cage.line) == lines.filter(line => section_of(line) == section)
  claim every cage in result {
    lines.get(cage.place) == cage.line and cage.id == cage.line.cage.id
  }

  var cages = List<Placed>()
  for place, line in lines {
    if section_of(line) == section { cages.push(Placed { id: line.cage.id, place, line }) }
  }

  cages
}

pub const foldable: List<Section> = [:rushed, :no_shortage]

// What's left of a section once it's folded. `sought` is the size that she's finding, and `kept`
// has the ids of other cages that have to stay in view.
pub fn fold(section: Section, cages: [Placed], sought: Sku?, kept: [Int]) -> List<Placed> {
  spec folds = section == :rushed or section == :no_shortage
  claim if not folds { result == cages }
  claim every cage in result { cages.has(cage) }

  // She never loses sight of the first five, or of a cage that she wants, and sees no others.
  claim every at, cage in cages {
    if at < 5 { result.get(at) == cage }
  }

  spec wanted = cages[min(5, cages.size)..].filter(
    cage => kept.has(cage.id) or cage.line.cage.labels.any(label => sought == label)
  )
  claim if folds { result[min(5, cages.size)..] == wanted }

  if not foldable.has(section) or cages.size <= shown_when_folded { return cages }
  cages[..shown_when_folded] + cages[shown_when_folded..].filter(
    cage => kept.has(cage.id) or (sought is some(sku) and cage.line.cage.labels.has(sku))
  )
}
