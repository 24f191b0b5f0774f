// What Check found. It's given only a count, so it can't point to a cell.
import ./moves

pub view CheckBar(count: Int) {
  <section class="check-bar" class.has-mistakes={count > 0} aria-label="Result of the check">
    <p role="status">{finding(count)}</p>
    if count > 0 {
      <button on.click={moves.clear_mistakes()}>"Clear mistakes"</button>
    }
  </section>
}

table finding(count: Int) -> Text {
  0    => "No mistakes so far."
  1    => "1 cell is wrong."
  else => "{count} cells are wrong."
}
