// Puts a name on as many rows as it needs.
import extra/tui

// Breaks between words where it can. There's always at least one row.
pub fn rows(name: Str, width: Int) -> List<Text> {
  if tui.display_width(name) <= width { return [name] }
  wrapped = tui.wrap([tui.Run { text: name }], max(width, 1))
  wrapped.map(runs => runs.map(run => run.text).join(""))
}

// Keeps at most `height` of the rows. If there are more, the rest of the name goes on the last one,
// and is cut to `last_width` with an ellipsis.
pub fn cut(all_rows: List<Text>, height: Int, last_width: Int) -> List<Text> {
  last = max(height, 1) - 1
  if all_rows.size <= last + 1 { return all_rows }
  all_rows[..last] + [tui.truncate(all_rows[last..].join(""), max(last_width, 1))]
}

// Wraps and cuts a name so that its last row is at most `last_width` wide, to leave room for
// figures beside it. That row is empty if the name's own last row is too wide.
pub fn leaving_room(name: Str, width: Int, height: Int, last_width: Int) -> List<Text> {
  var all_rows = rows(name, width)
  if tui.display_width(all_rows[all_rows.size - 1]) > last_width { all_rows.push("") }
  cut(all_rows, height, last_width)
}
