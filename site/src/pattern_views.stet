// Showing a pattern, and choosing one.
import ../../share/blocks
import ../../share/patterns { Combination, Mark, Pattern, everything }
import ../../share/plan { Property }
import ../../share/wording { describe }

pub view Assumptions(properties: [Property], pattern: Pattern) {
  <span class="assumptions">{describe(properties, pattern)}</span>
}

// Some combinations, as a short list of patterns.
pub view Blocks(properties: [Property], combinations: [Combination]) {
  <ul class="blocks">
    for at, block in blocks.merge(properties, combinations) key at {
      <li><Assumptions properties={properties} pattern={block}/></li>
    }
  </ul>
}

// A row of True, False and Either for each property. The marks that `fixed` has can't be changed.
pub view PatternPicker(
  properties: List<Property>,
  pattern: Pattern,
  fixed: Pattern = everything,
  on.pick: Pattern,
  ...div,
) {
  // If the lead removes a property, there's no row left by which to take its mark off.
  task drop_stray_marks {
    restart on properties

    var kept = everything
    for property in properties { kept.marks[property.slot] = pattern.marks[property.slot] }
    if kept != pattern { on.pick(kept) }
  }

  <div class="picker" ...>
    for property in properties {
      (name, definition) = (property.meaning.name, property.meaning.definition)
      <span class="assumptions" data-tip={if not definition.is_blank() { definition }}>
        {name}
      </span>
      <div class="segmented" role="group" aria-label={name}>
        for mark in Mark.all {
          <button
            type="button"
            class="small"
            aria-label="{name}: {mark.label}"
            aria-pressed={pattern.marks[property.slot] == mark}
            disabled={fixed.mentions(property.slot)}
            on.click={on.pick(pattern.marking(property.slot, mark))}
          >
            {mark.label}
          </button>
        }
      </div>
    }
  </div>
}
