// What the assistant is told after a key. It's drawn in whichever window is on top.
import extra/term_ui as ui
import extra/tui { Style }
import ./wrapping

const warning = Style { color: :yellow, bold: true }

// If the lines need more rows than there are, they're shown a page at a time.
pub type Notice { lines: List<Text> = [], page: Size = 0 }

pub fn Notice.new(take lines: List<Text> = []) -> Notice { Notice { lines } }

// Takes at most `max_rows`, or two if that's fewer.
pub fn Notice.show(edit self, max_rows: Int) {
  if @lines.is_empty() { return }

  // The rows go outside what measures the width, since a crowded window would squeeze that.
  var width: Size = 0
  ui.component("notice", () => ui.with_size(height: :fixed(0), (columns, _) => width = columns))

  rows = @lines.flat_map(line => wrapping.rows(line, width))
  room = max(max_rows, 2)
  pages = rows.chunks(if rows.size <= room { room } else { room - 1 }).list()
  page = @page % pages.size
  for row in pages[page] { ui.label(row, style: warning) }
  if pages.size == 1 { return }

  ui.label("Page {page + 1} of {pages.size}. Page Down shows the next.", style: ui.theme().muted)
  ui.intercept_keys(event => {
    if event is not :key(:page_down, :plain) { return false }
    @page = page + 1
    true
  })
}
