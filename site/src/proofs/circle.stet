// Why the search for a circle finds one just when there is one.
part of circle

// A digit at a cell's limit is still at its limit on any narrower board that has it.
pub proof fn spares_dead_end(hive: Hive, limits: [Digits], found: Circle, board: List<Digits>) {
  require is_dead_end(hive, board) and is_inside(board, limits) and found.cell < limits.size
  require is_at_limit(limits[found.cell], found.digit)
  require not survives(hive, limits, found.cell, found.digit)
  claim board[found.cell].is_among(found.conclusion(limits).after)

  prove board[found.cell].is_among(limits[found.cell])
  prove not survives(hive, board, found.cell, found.digit)
  prove not is_at_limit(board[found.cell], found.digit)
  prove not board[found.cell].has(found.digit)
}
