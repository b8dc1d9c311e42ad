// The keys that go to the file.
part of view

import ./shop_file

// If a key's handling panics, the event loop puts the Screen back as it was, basket and all, but it
// can't put the file back. This count is kept outside the Screen, so that such a save is noticed.
pub port Saves {
  begin()
  count() readonly -> Int
}

pub shared type SaveCount { begun: Int = 0 }

default Saves = SaveCount.new()

pub fn SaveCount.new() -> SaveCount { SaveCount {} }

pub SaveCount is Saves {
  fn begin(edit self) { @begun += 1 }
  fn count(self) -> Int { @begun }
}

// The first line of what she's told. It's `trouble` if a sale or an undo didn't go through, or did
// with a warning about the disk.
type Verdict = done(Text) | trouble(Text)

const check_the_stock = "Check the file's stock before you sell again."
const check_before_undo = "Check the file's stock before you press F9 again."

fn late_failure(why: Str) -> Text {
  "The disk failed afterward, so a power cut could undo this: {why}"
}

fn Screen.reload(edit self) {
  contents = shop_file.read(@path) catch e {
    @notice = Notice(["Can't reload the file: {e.why}"])
    return
  }

  var told = List<Text>()
  _ = @take_up(take contents.catalog, edit told)
  if told.is_empty() { told.push("Reloaded the file.") }
  @notice = Notice(told)
}

// As `Catalog.variant_count`, but a proof needn't show that this sum fits in an Int.
spec fn variants_in(catalog: Catalog) -> Int {
  catalog.products.sum(product => product.variants.size)
}

// These bytes are the file as it was last read, and it had at least as many variants as `known`.
spec fn has_no_fewer_variants(bytes: [u8], known: Catalog) -> Bool {
  last shop_file.read returned contents
    and bytes == contents.bytes
    and variants_in(contents.catalog) >= variants_in(known)
}

// The keys that were typed ahead only count after a save that went through with no warning.
spec fn is_saved_or_ignores_keys() -> Bool {
  (last shop_file.save_over returned :saved) or ui.hand_over called
}

fn Screen.sell(edit self) {
  claim before shop_file.save_over(_, seen, _) {
    has_no_fewer_variants(seen, (old @app).in_file.value)
  }

  claim is_saved_or_ignores_keys()

  if @app.basket.is_empty() { return @tell(:trouble("There's nothing to sell."), []) }
  if @saves_begun != Saves.count() { return @warn_of_interruption() }

  // Another try is only needed if someone else saves between this one's reading and its saving.
  var told = List<Text>()
  loop {
    invariant variants_in(@app.in_file.value) >= variants_in((old @app).in_file.value)

    verdict = @try_sale(edit told) else continue
    return @tell(verdict, told)
  }
}

// Every sale and undo ends here.
fn Screen.tell(edit self, verdict: Verdict, told: [Text]) {
  (:done(line) | :trouble(line)) = verdict
  @notice = Notice([line] + told)
  if verdict is :trouble(_) { ignore_keys_typed_ahead() }
}

// The sale that the Screen remembers may have been undone, or may no longer be the last.
fn Screen.warn_of_interruption(edit self) {
  (@saves_begun, @last_sale) = (Saves.count(), none)
  @tell(:trouble(check_the_stock), ["It may have the last sale or undo, which was interrupted."])
}

// Returns how the sale ended, or none if it has to be tried again.
fn Screen.try_sale(edit self, edit told: List<Text>) -> Verdict? {
  // The file is only saved after a reload that left the basket as she saw it, and only over the
  // bytes which that read.
  claim before shop_file.save_over(_, seen, _) {
    (last App.reload returned reload and reload.changes.size == 0)
      and has_no_fewer_variants(seen, (old @app).in_file.value)
  }

  claim if result is some(:done(_)) { last shop_file.save_over returned :saved }
  claim if result is none {
    variants_in(@app.in_file.value) >= variants_in((old @app).in_file.value)
  }

  contents = shop_file.read(@path) catch e {
    return :trouble("Nothing was sold. Can't reload the file: {e.why}")
  }

  has_shrunk = @tell_if_shrunk(contents.catalog, edit told)
  if not @take_up(take contents.catalog, edit told) {
    return :trouble("Nothing was sold, since the basket has changed.")
  }

  if has_shrunk { return :trouble("Nothing was sold.") }

  items = wording.contents(@app.in_file.value, @app.basket)
  lowered = shop_file.after_sale(contents.bytes, @app.in_file.value, @app.basket)
  Saves.begin()
  @saves_begun += 1
  outcome = shop_file.save_over(@path, contents.bytes, lowered)
  match outcome {
    :saved => {}
    :unconfirmed(why) => told.push(late_failure(why))
    :outdated => return none
    :not_saved(why) => return :trouble("Nothing was sold. Can't save the file: {why}")
    :unknown(why) => {
      @last_sale = none  // An F9 that's meant for this sale mustn't undo the one before it.
      told.push("It may have this sale, though the save failed: {why}")
      return :trouble(check_the_stock)
    }
  }

  @last_sale = Sale { catalog: @app.catalog, basket: @app.basket }
  @app.record_sale()
  @open_basket = none
  once_saved(outcome, "Sold {items}. F9 undoes it.")
}

fn Screen.undo(edit self) {
  claim before shop_file.save_over(_, seen, _) {
    has_no_fewer_variants(seen, (old @app).in_file.value)
  }

  claim is_saved_or_ignores_keys()

  if @saves_begun != Saves.count() { return @warn_of_interruption() }

  // As with a sale, another try is only needed if someone else saves first.
  var told = List<Text>()
  loop {
    invariant variants_in(@app.in_file.value) >= variants_in((old @app).in_file.value)

    verdict = @try_undo(edit told) else continue
    return @tell(verdict, told)
  }
}

// Returns how the undo ended, or none if it has to be tried again.
fn Screen.try_undo(edit self, edit told: List<Text>) -> Verdict? {
  // The file is only saved if there's a sale to undo, and only over the bytes that were just read.
  claim if old @last_sale is none { shop_file.save_over never called }
  claim before shop_file.save_over(_, seen, _) {
    Sale.goods_in returned _ and has_no_fewer_variants(seen, (old @app).in_file.value)
  }

  claim if result is some(:done(_)) { last shop_file.save_over returned :saved }
  claim if result is none {
    variants_in(@app.in_file.value) >= variants_in((old @app).in_file.value)
  }

  // An undo that the file is known to have leaves no sale to undo again.
  claim if shop_file.save_over returned :saved | :unconfirmed(_) { @last_sale is none }

  sold = @last_sale else return :trouble("There's no sale to undo.")
  contents = shop_file.read(@path) catch e {
    return :trouble("Nothing was undone. Can't reload the file: {e.why}")
  }

  has_shrunk = @tell_if_shrunk(contents.catalog, edit told)
  _ = @take_up(take contents.catalog, edit told)
  goods = sold.goods_in(@app.in_file.value) catch e {
    for obstacle in e.obstacles {
      told.push(wording.undo_obstacle(sold.catalog.value, obstacle))
    }

    return :trouble("Nothing was undone.")
  }

  undid = "Undid the sale of {wording.contents(sold.catalog.value, sold.basket)}"
  match sold.standing(goods, @app.in_file.value) {
    :not_undone if has_shrunk => return :trouble("Nothing was undone.")
    :not_undone => @last_sale = Sale { ..sold, stock_before_doubt: none }
    :undone => {
      @last_sale = none
      told.push("The file already had it, but the disk failed, so a power cut could undo this.")
      return :trouble(undid)
    }
    :unclear => {
      told.push("The file may have the earlier try, and its stock has changed. Correct it by hand.")
      return :trouble("Nothing was undone.")
    }
  }

  // The goods are added to the stock as it is now, or another counter's sale since would be lost.
  raised = shop_file.after_undo(contents.bytes, @app.in_file.value, goods)
  Saves.begin()
  @saves_begun += 1
  outcome = shop_file.save_over(@path, contents.bytes, raised)
  match outcome {
    :saved => {}
    :unconfirmed(why) => told.push(late_failure(why))
    :outdated => return none
    :not_saved(why) => return :trouble("Nothing was undone. Can't save the file: {why}")
    :unknown(why) => {
      @last_sale = Sale { ..sold, stock_before_doubt: sale.stock_of(goods, @app.in_file.value) }
      told.push("It may have this undo, though the save failed: {why}")
      return :trouble(check_before_undo)
    }
  }

  selected = @selected_product()
  @app.record_undo(goods)
  @select(selected)
  @last_sale = none
  once_saved(outcome, undid)
}

fn once_saved(outcome: shop_file.Outcome, line: Str) -> Verdict {
  if outcome is :saved { :done(line) } else { :trouble(line) }
}

// Returns whether the file has fewer variants than the catalog. It may then be half written, and
// saving it would lose the rest.
fn Screen.tell_if_shrunk(self, fresh: Catalog, edit told: List<Text>) -> Bool {
  claim result == (variants_in(fresh) < variants_in(@app.in_file.value))

  missing = @app.in_file.variant_count() - fresh.variant_count()
  if missing <= 0 { return false }
  fewer = missing.with_noun("fewer variant")
  told.push("The file has {fewer}. Another program may be saving it.")
  true
}

// Shows the file as it is now, and adds what she has to be `told`. Returns whether the basket is as
// it was.
fn Screen.take_up(edit self, take fresh: Catalog, edit told: List<Text>) -> Bool {
  before = copy @app.in_file
  selected = @selected_product()
  Reload { renumbering, dropped_ticks, changes } = @app.reload(fresh)
  for change in changes { told.push(wording.basket_change(before.value, change)) }
  for tick in dropped_ticks { told.push(wording.dropped_tick(before.value, tick)) }

  @opened = none
  @columns.follow(before.value, @app.in_file.value, renumbering)
  @select(if selected is some(position) { renumbering.product(position) } else { none })

  if not changes.is_empty() { ignore_keys_typed_ahead() }
  changes.is_empty()
}

fn Screen.selected_product(self) -> Size? { @app.results.listings.get(@selected)?.product }

// The selection goes to the top if the product isn't listed.
fn Screen.select(edit self, product: Size?) {
  @selected = @app.results.listings.find_where(listing => listing.product == product) else 0
}

// A key that she pressed before she could see the notice mustn't change the file, or wipe it.
fn ignore_keys_typed_ahead() { ui.hand_over() }
