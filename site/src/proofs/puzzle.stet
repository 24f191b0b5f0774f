part of puzzle

proof fn stall_leaves_open(
  hive: Hive,
  answer: [Digit],
  starters: [Cell],
  cell: Cell,
  board: List<Digits>,
) {
  require is_stalled(hive, board) and shows(board, starters, answer)
  require cell < board.size and board[cell].single() is none
  claim is_left_open(hive, answer, starters, cell)
}

proof fn filled_has_one_inside(board: [Digits], filled: [Digits]) {
  require none_empty(board) and is_inside(board, filled)
  require every digits in filled { digits.single() is not none }
  claim board == filled
}
