// Telling someone which other cases their change would stop counting as proved.
import widgets/dialog
import ../../share/wording { case_list }

// `stopped` has the numbers of those cases, and follows the plan.
pub helper reliance_warning(stopped: List<Int>) {
  // Unlike the parameter, this is up to date after a wait.
  var latest = stopped

  task follow_plan {
    restart on stopped

    @latest = stopped
  }

  // For a change that's only worth a question if it would stop other cases.
  pub fn confirm_if_needed(question: Str, accept: Str, is_destructive: Bool = false) -> Bool {
    stopped.is_empty() or await confirm(question, accept, is_destructive: is_destructive)
  }

  // Asks the question with the warning added. The server never refuses a change for this reason, so
  // if more cases come to rely on the entry while the question is open, it's asked again.
  pub fn confirm(
    question: Str,
    accept: Str,
    detail: Str = "",
    is_destructive: Bool = false,
  ) -> Bool {
    loop {
      told = copy @latest
      warning = if told.is_empty() {
        ""
      } else {
        "{case_list(told)} would stop counting as proved."
      }

      if not await dialog.confirm(
        question,
        detail: "{detail} {warning}".trim(),
        accept: accept,
        is_destructive: is_destructive,
      ) {
        return false
      }

      if @latest.all(it => told.has(it)) { return true }
    }
  }
}
