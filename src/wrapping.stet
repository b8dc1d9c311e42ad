// Puts a name on as many rows as it needs.
import extra/tui

// Breaks between words where it can. There's always at least one row.
pub fn rows(name: Str, width: Int) -> List<Text> {
  if tui.display_width(name) <= width { return [name] }
  wrapped = tui.wrap([tui.Run { text: name }], max(width, 1))
  wrapped.map(runs => runs.map(run => run.text).join(""))
}

// Keeps at most `height` of the rows. If there are more, the rest of the name goes on the last one,
// and is cut to `last_width` with an ellipsis.
pub fn cut(all_rows: List<Text>, height: Int, last_width: Int) -> List<Text> {
  last = max(height, 1) - 1
  if all_rows.size <= last + 1 { return all_rows }
  all_rows[..last] + [tui.truncate(all_rows[last..].join(""), max(last_width, 1))]
}
