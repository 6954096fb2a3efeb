// Showing a pattern, and choosing one.
import ../../share/blocks
import ../../share/patterns { Combination, Mark, Pattern, everything }
import ../../share/plan { Property }
import ../../share/wording

pub view Assumptions(properties: [Property], pattern: Pattern) {
  live assumed = wording.assumptions(properties, pattern)

  // Each is in a box of its own, so that a line never ends between "not" and its property.
  <span class="assumptions">
    if @assumed.is_empty() { "{wording.describe(properties, pattern)}" }
    for at, assumption in @assumed key at {
      if at > 0 { " " }
      <span>
        {assumption} if at + 1 < @assumed.size { "," }
      </span>
    }
  </span>
}

// Some combinations, as a short list of patterns.
pub view Blocks(properties: [Property], combinations: [Combination]) {
  <ul class="blocks">
    for at, block in blocks.merge(properties, combinations) key at {
      <li><Assumptions properties={properties} pattern={block}/></li>
    }
  </ul>
}

// A row of True, False and Either for each property. The marks that `fixed` has can't be changed.
// If `pattern` is a form's draft, `saved` is the value that the form follows.
pub view PatternPicker(
  properties: List<Property>,
  pattern: Pattern,
  fixed: Pattern = everything,
  saved: Pattern? = none,
  on.pick: Pattern,
  ...div,
) {
  var last_saved = saved

  // If the lead removes a property, there's no row left by which to take its mark off.
  task drop_stray_marks {
    restart on properties, saved

    // The form is about to bring an untouched draft up to date, but wouldn't once it was edited.
    is_untouched = pattern == @last_saved
    @last_saved = saved
    if is_untouched { return }

    var kept = everything
    for property in properties { kept.marks[property.slot] = pattern.marks[property.slot] }
    if kept != pattern { on.pick(kept) }
  }

  <div class="picker" ...>
    for property in properties {
      (name, definition) = (property.meaning.name, property.meaning.definition)
      <span class="assumptions" data-tip={if not definition.is_blank() { definition }}>
        {name}
      </span>
      <div class="segmented" role="group" aria-label={name}>
        for mark in Mark.all {
          <button
            type="button"
            class="small"
            aria-label="{name}: {mark.label}"
            aria-pressed={pattern.marks[property.slot] == mark}
            disabled={fixed.mentions(property.slot)}
            on.click={on.pick(pattern.marking(property.slot, mark))}
          >
            {mark.label}
          </button>
        }
      </div>
    }
  </div>
}
