// The color that each combination gets on the grid.
import ../../share/board { Board }
import ../../share/coverage
import ../../share/overlaps
import ../../share/patterns { Combination }

pub table Tone | label: Str {
  gap          | "Gap"
  doubted      | "Gap, awaiting the lead"
  overlap      | "Overlap"
  claimed      | "In progress"
  proved       | "Proved"
  impossible   | "Impossible"
}

pub fn tone_at(board: Board, combination: Combination) -> Tone {
  if overlaps.is_overlap(board, combination) { return :overlap }
  match coverage.standing(board, combination) {
    :unclaimed => :gap
    :doubted => :doubted
    :claimed => :claimed
    :proved => :proved
    :impossible => :impossible
  }
}

pub view Legend(board: Board) {
  live tones = coverage.combinations(board.properties).map(it => tone_at(board, it))

  <ul class="legend" aria-label="Combinations of each kind">
    for tone in Tone.all {
      <li>
        <span class="swatch tone-{tone.name}"></span>
        "{tone.label} "
        <strong>"{@tones.count(it => it == tone)}"</strong>
      </li>
    }
  </ul>
}
