// Describes many combinations by a few patterns, so that 16 gaps can read as "simple, not odd".
import ./coverage
import ./patterns { Combination, Mark, Pattern, everything }
import ./plan { Property }

// Returns patterns that cover each of `wanted` once, and nothing else. The largest is taken first,
// which gives a short list, though not always the shortest.
pub fn merge(properties: [Property], wanted: [Combination]) -> List<Pattern> {
  if wanted.is_empty() { return [] }
  cells = coverage.combinations(properties)
  var off_limits = cells.filter(it => not wanted.has(it)), blocks = List<Pattern>()
  for pattern in largest_first(properties) {
    if off_limits.any(it => pattern.covers(it)) { continue }
    blocks.push(pattern)
    off_limits.append(cells.filter(it => pattern.covers(it)))
  }

  blocks
}

// Every pattern over these properties, of which there are at most 729.
fn largest_first(properties: [Property]) -> List<Pattern> {
  var found: List<Pattern> = [everything]
  for property in properties {
    found = found.flat_map(pattern => Mark.all.map(mark => pattern.marking(property.slot, mark)))
  }

  found.sorted_by(pattern => pattern.marks.count(mark => mark != :either))
}
