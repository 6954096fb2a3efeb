// What a plan's banner and its card say of it as a whole.
import ./board { Board }
import ./coverage { is_accounted_for, is_settled }
import ./patterns { Combination }

pub table Status | label: Str {
  incomplete     | "Not complete"
  complete       | "Complete"
  proved         | "Complete and proved"
}

pub fn status_of(board: Board) -> Status {
  claim (result is :complete | :proved)
    == every combination: Combination { is_accounted_for(board, combination) }
  claim (result is :proved) == every combination: Combination { is_settled(board, combination) }

  if not coverage.is_complete(board) { return :incomplete }
  if coverage.is_all_proved(board) { :proved } else { :complete }
}
