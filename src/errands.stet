// The keys that go to the file.
part of view

import ./shop_file

fn Screen.reload(edit self) {
  contents = shop_file.read(@path) catch e {
    @notice = Notice(["Can't reload the file: {e.why}"])
    return
  }

  var told = List<Text>()
  _ = @take_up(take contents.catalog, edit told)
  if told.is_empty() { told.push("Reloaded the file.") }
  @notice = Notice(told)
}

// Shows the file as it is now, and adds what she has to be `told`. Returns whether the basket is as
// it was.
fn Screen.take_up(edit self, take fresh: Catalog, edit told: List<Text>) -> Bool {
  before = copy @app.in_file
  selected = @app.results.listings.get(@selected)?.product
  Reload { renumbering, dropped_ticks, changes } = @app.reload(fresh)
  for change in changes { told.push(wording.basket_change(before.value, change)) }
  for tick in dropped_ticks { told.push(wording.dropped_tick(before.value, tick)) }

  @opened = none
  @columns.follow(before.value, @app.in_file.value, renumbering)
  product = if selected is some(position) { renumbering.product(position) } else { none }
  @selected = @app.results.listings.find_where(listing => listing.product == product) else 0

  // This drops the keys that were typed ahead, so that none of them sells a basket she hasn't seen.
  if not changes.is_empty() { ui.hand_over() }
  changes.is_empty()
}
