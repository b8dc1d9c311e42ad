// The basket on the screen.
import extra/term_ui as ui
import extra/tui { Style }
import ./app { App }
import ./catalog { Place }
import ./notice { Notice }
import ./wording

const strong = Style { bold: true }

// The main screen's line about the basket.
pub fn summary(app: App) {
  if app.basket.is_empty() { return }
  total = wording.cents(app.basket.total(app.catalog.value))
  ui.label(" Basket: {wording.item_count(app.basket.item_count())}, {total}", style: strong)
}

// Handles + and - for the variant under a window's cursor, if there is one.
pub fn quantity_keys(edit app: App, cursor: Place?, edit notice: Notice) {
  if ui.is_pressed(:char('+')) {
    is_moved = cursor is some(place) and app.put_in(place)
    if not is_moved { notice = Notice(["There's none left to put in the basket."]) }
  }

  if ui.is_pressed(:char('-')) {
    is_moved = cursor is some(place) and app.take_out(place)
    if not is_moved { notice = Notice(["There's none in the basket to take out."]) }
  }
}
