import ./board { Progress, board_of, case_of, citing, impossibility_of }
import ./entries { Verdict }
import ./patterns { all_combinations, spelled }

fn labels(board: Board) -> List<Text> { board.cases.map(it => Text(it.progress.label())) }

test "a citation is broken just if its entry is gone, or has lost a remembered combination" {
  letters = each("T-", "--", "TT", "F-", "-T")
  shown = board_of(
    2,
    [case_of(1, "Ann", letters, :abandoned)],
    [impossibility_of(2, letters, :rejected("No."))],
  )
  entry: Entry = each(:case(1), :impossibility(2), :case(2), :impossibility(1))
  is_kept = entry is :case(1) | :impossibility(2) and letters is "T-" | "--"
  expect is_broken(shown, Citation { entry, pattern: spelled("T-") }) != is_kept
}

test "a chain is proved just if its far end is, whichever way the numbers run" {
  far_end: Progress = each(:working, :proved, :abandoned, :set_aside("No."))
  shown = as_counted(board_of(1, [
    citing(case_of(1, "Ann", "T", :proved), :case(4), "T"),
    citing(case_of(2, "Bo", "T", :conditional), :case(1), "T"),
    case_of(3, "Cy", "T", far_end),
    citing(case_of(4, "Bo", "T", :proved), :case(3), "T"),
  ]))
  rest = if far_end is :proved { "Proved" } else { "Conditional" }
  expect labels(shown) == [rest, rest, far_end.label(), rest]
}

test "cases in a circle wouldn't prove each other" {
  shown = as_counted(board_of(1, [
    citing(case_of(1, "Ann", "T", :proved), :case(2), "F"),
    citing(case_of(2, "Bo", "F", :proved), :case(1), "T"),
  ]))
  expect labels(shown) == ["Conditional", "Conditional"]
}

// ## A slow model of what counts as proved, from rule 18 of NOTES.md

type Few = Int where 0 <= it < 6
type Letters = Int where 0 <= it < 3
data DrawnCitation { is_of_case: Bool, number: Few, letters: Letters }
data DrawnCase { letters: Letters, progress: Few, citations: List<DrawnCitation> }

// Most cases are marked and most citations unbroken, or there would be few chains.
fn drawn_board(drawn: [DrawnCase], verdicts: [Verdict]) -> Board {
  (held, cited) = (["-", "-", "T"], ["T", "T", "-"])
  var cases = List<Case>()
  for at, one in drawn[..min(drawn.size, 6)] {
    progress: Progress = match one.progress {
      3 => :conditional
      4 => :working
      5 => :set_aside("No.")
      else => :proved
    }

    var case = case_of(at, "Ann", held[one.letters], progress)
    for citation in one.citations[..min(one.citations.size, 2)] {
      entry: Entry = if citation.is_of_case {
        :case(citation.number)
      } else {
        :impossibility(citation.number % 2)
      }

      if case.scope.citations.any(it => it.entry == entry) { continue }
      case = citing(case, entry, cited[citation.letters])
    }

    cases.push(case)
  }

  board_of(1, cases, List.filled_by(verdicts.size, at => impossibility_of(at, "T", verdicts[at])))
}

// `above` has the cases that are waiting on this one.
fn counts_as_proved(board: Board, case: Case, above: List<Int> = []) -> Bool {
  if case.progress is not :proved | :conditional or above.has(case.number) { return false }
  case.scope.citations.all(citation => {
    wanted = all_combinations.filter(it => citation.pattern.covers(it))
    match citation.entry {
      :case(number) => board.cases.get(number) is some(cited)
        and wanted.all(it => cited.scope.pattern.covers(it))
        and counts_as_proved(board, cited, above + [case.number])
      :impossibility(number) => board.impossibilities.get(number) is some(cited)
        and wanted.all(it => cited.argument.pattern.covers(it))
        and cited.verdict is :accepted
    }
  })
}

test "what counts as proved matches the model" (drawn: List<DrawnCase>, verdicts: List<Verdict>) {
  saved = drawn_board(drawn, verdicts)
  shown = as_counted(saved)
  expect shown.cases.map(it => it.progress is :proved)
    == saved.cases.map(it => counts_as_proved(saved, it))
  expect shown.cases.map(it => it.as_marked()) == saved.cases.map(it => it.as_marked())
}

test "the warning has just the other cases that each way of losing an entry stops" (
  drawn: List<DrawnCase>,
  verdicts: List<Verdict>,
) {
  before = as_counted(drawn_board(drawn, verdicts))
  for at, case in before.cases {
    for progress in [Progress.working, :set_aside("No.")] {
      var after = copy before
      after.cases[at].progress = progress
      expect stopped_by_losing(before, :case(at)) == lost(before, after).filter(it => it != at)
    }

    for letters in ["-", "T", "F"] {
      var after = copy before
      after.cases[at].scope.pattern = spelled(letters)
      if spelled(letters).widens(case.scope.pattern) { after.cases[at].progress = :working }
      expect stopped_by_revising(before, at, after.cases[at].scope)
        == lost(before, after).filter(it => it != at)
    }
  }

  for at in 0..min(verdicts.size, 2) {
    var after = copy before
    after.impossibilities[at].verdict = :pending
    expect stopped_by_losing(before, :impossibility(at)) == lost(before, after)
  }
}

fn lost(before: Board, after: Board) -> List<Int> {
  was_proved = before.cases.filter(it => counts_as_proved(before, it)).map(it => it.number)
  was_proved.filter(number => not counts_as_proved(after, after.cases[number]))
}
