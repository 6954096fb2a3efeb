// What the panel beside the grid holds. It's kept while the panel is closed, until it's saved.
import ../../share/entries { Citations }
import ../../share/patterns { Pattern, everything }

pub table Intent | label: Str        | field: Str | button: Str {
  work_on        | "I'll take it"    | "Note"     | "Claim this case"
  rule_out       | "It's impossible" | "Reason"   | "Record as impossible"
}

// `remark` is a case's note, or an impossibility's reason.
pub data Writing {
  pattern: Pattern = everything,
  intent: Intent = :work_on,
  remark: Text = "",
  citations: Citations = [],
}

// `last_saved` is what the latest reply was for, by which `clear_saved` knows its own doing.
pub type Panel { pub writing: Writing, is_open: Bool, last_saved: Writing? }

pub fn Panel.new() -> Panel {
  Panel { writing: Writing {}, is_open: false, last_saved: none }
}

pub fn Panel.selected(self) -> Pattern? {
  if @is_open { @writing.pattern } else { none }
}

pub fn Panel.select(edit self, pattern: Pattern) { (@writing.pattern, @is_open) = (pattern, true) }
pub fn Panel.close(edit self) { @is_open = false }

// The reply to saving `sent` has come. If it was slow, the next entry may be under way.
pub fn Panel.clear_saved(edit self, sent: Writing) {
  // If two saves overlap, what the first one's reply cleared isn't the person's change.
  is_untouched = @writing == sent or @writing == @last_saved.map(it => sent.without(it))
  if is_untouched { @close() }
  (@writing, @last_saved) = (@writing.without(sent), some(sent))
}

// What's left of this once `saved` has been saved. An impossibility saves no citations.
fn Writing.without(self, saved: Writing) -> Writing {
  Writing {
    ..self,
    remark: if @remark == saved.remark { "" } else { @remark },
    citations: @citations.filter(it => saved.intent is :rule_out or not saved.citations.has(it)),
  }
}
