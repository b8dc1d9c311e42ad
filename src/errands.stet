// The keys that go to the file: F5, the sale and the undo.
//
// A sale and an undo are both trades. Each reloads the file, checks what it found and makes a Plan,
// which is then saved. They differ in `try_sale` and `try_undo`, and in the table and the matches
// on a Trade. All else is shared.
part of view

import ./basket { Basket, BasketChange }
import ./shop_file

// If a key's handling panics, the event loop puts the Screen back as it was, basket and all, but it
// can't put the file back. This count is kept outside the Screen, so that such a save is noticed.
pub port Saves {
  begin()
  count() readonly -> Int
}

pub shared type SaveCount { begun: Int = 0 }

default Saves = SaveCount.new()

pub fn SaveCount.new() -> SaveCount { SaveCount {} }

pub SaveCount is Saves {
  fn begin(edit self) { @begun += 1 }
  fn count(self) -> Int { @begun }
}

// `check_first` is what she's told if the catalog can't tell whether the trade was saved.
table Trade | nothing_done: Str    | check_first: Str {
  sale      | "Nothing was sold"   | "Check the file's stock before you sell again."
  undo      | "Nothing was undone" | "Check the file's stock before you press F9 again."
}

// What a trade's own reload found. A file that has lost rows may be half written, and saving it
// would lose the rest.
type Reading { bytes: List<u8>, has_lost_rows: Bool, has_changed_basket: Bool }

// A trade that has passed its own checks.
type Plan {
  trade: Trade,
  goods: Basket,
  // What she's told once it's saved.
  success: Text,
  // What F9 will undo once it's saved, and if the catalog can't tell whether it was.
  last_sale_if_saved: Sale?,
  last_sale_if_unknown: Sale?,
}

// The first line of what she's told. It's `trouble` if a trade didn't go through, or did with a
// warning about the disk.
type Verdict = done(Text) | trouble(Text)

// As `Catalog.variant_count`, but a proof needn't show that this sum fits in an Int.
spec fn variants_in(catalog: Catalog) -> Int {
  catalog.products.sum(product => product.variants.size)
}

// These bytes are the file as it was last read, and it had at least as many variants as `known`.
spec fn has_no_fewer_variants(bytes: [u8], known: Catalog) -> Bool {
  last shop_file.read returned contents
    and bytes == contents.bytes
    and variants_in(contents.catalog) >= variants_in(known)
}

// The keys that were typed ahead only count after a save that went through with no warning.
spec fn is_saved_or_ignores_keys() -> Bool {
  (last shop_file.save_over returned :saved) or ui.hand_over called
}

fn Screen.reload(edit self) {
  contents = shop_file.read(@path) catch e {
    @notice = Notice([wording.failed_reload(e)])
    return
  }

  var told = List<Text>()
  _ = @take_up(take contents.catalog, edit told)
  if told.is_empty() { told.push("Reloaded the file.") }
  @notice = Notice(told)
}

fn Screen.make_trade(edit self, trade: Trade) {
  claim before shop_file.save_over(_, seen, _) {
    has_no_fewer_variants(seen, (old @app).in_file.value)
  }

  claim is_saved_or_ignores_keys()

  if trade is :sale and @app.basket.is_empty() {
    return @tell(:trouble("There's nothing to sell."), [])
  }

  if @saves_begun != Saves.count() { return @warn_of_interruption() }

  // Another try is only needed if someone else saves between this one's reading and its saving.
  var told = List<Text>()
  loop {
    invariant variants_in(@app.in_file.value) >= variants_in((old @app).in_file.value)

    verdict = @try_trade(trade, edit told) else continue
    return @tell(verdict, told)
  }
}

// Returns how the trade ended, or none if it has to be tried again.
fn Screen.try_trade(edit self, trade: Trade, edit told: List<Text>) -> Verdict? {
  claim before shop_file.save_over(_, seen, _) {
    has_no_fewer_variants(seen, (old @app).in_file.value)
  }

  claim if result is some(:done(_)) { last shop_file.save_over returned :saved }
  claim if result is none {
    variants_in(@app.in_file.value) >= variants_in((old @app).in_file.value)
  }

  {
    match trade {
      :sale => @try_sale(edit told)
      :undo => @try_undo(edit told)
    }
  } catch shop_file.Unusable(e) {
    :trouble("{trade.nothing_done}. {wording.failed_reload(e)}")
  }
}

fn Screen.try_sale(edit self, edit told: List<Text>) -> Verdict? {
  // The file is only saved after a reload that left the basket as she saw it.
  claim before shop_file.save_over(_, _, _) {
    last App.reload returned reload and reload.changes.size == 0
  }

  reading = @reload_for_trade(edit told)
  if reading.has_changed_basket {
    return :trouble("Nothing was sold, since the basket has changed.")
  }

  plan = Plan {
    trade: :sale,
    goods: @app.basket,
    success: "Sold {wording.contents(@app.in_file.value, @app.basket)}. F9 undoes it.",
    last_sale_if_saved: Sale { file_after: @app.shelf, basket: @app.basket },
    last_sale_if_unknown: none,  // An F9 that's meant for this sale mustn't undo the one before it.
  }

  @save(plan, reading, edit told)
}

fn Screen.try_undo(edit self, edit told: List<Text>) -> Verdict? {
  // The file is only saved if there's a sale to undo, and its goods have been checked.
  claim if old @last_sale is none { shop_file.save_over never called }
  claim before shop_file.save_over(_, _, _) { Sale.goods_in returned _ }

  // An undo that the file is known to have leaves no sale to undo again.
  claim if shop_file.save_over returned :saved | :unconfirmed(_) { @last_sale is none }

  sold = @last_sale else return :trouble("There's no sale to undo.")
  reading = @reload_for_trade(edit told)
  goods = sold.goods_in(@app.in_file.value) catch e {
    for obstacle in e.obstacles {
      told.push(wording.undo_obstacle(sold.file_after.value, obstacle))
    }

    return :trouble("Nothing was undone.")
  }

  if @settle_doubt(sold, goods, reading, edit told) is some(verdict) { return verdict }

  stock_now = sale.stock_of(goods, @app.in_file.value)
  plan = Plan {
    trade: :undo,
    goods,
    success: wording.undone(sold),
    last_sale_if_saved: none,
    last_sale_if_unknown: Sale { ..sold, stock_before_doubt: stock_now },
  }

  @save(plan, reading, edit told)
}

// An earlier try at this undo may have reached the file. Returns how the undo ends if it did, or if
// there's no telling, and none if it's still to be made.
fn Screen.settle_doubt(
  edit self,
  sold: Sale,
  goods: Basket,
  reading: Reading,
  edit told: List<Text>,
) -> Verdict? {
  match sold.standing(goods, @app.in_file.value) {
    :not_undone => {
      // A file that may be half written doesn't end the doubt.
      if not reading.has_lost_rows { @last_sale = Sale { ..sold, stock_before_doubt: none } }
      none
    }
    :undone => {
      @last_sale = none
      told.push("The file already had it, but the disk failed, so a power cut could undo this.")
      :trouble(wording.undone(sold))
    }
    :unclear => {
      told.push("The file may have the earlier try, and its stock has changed. Correct it by hand.")
      :trouble("Nothing was undone.")
    }
  }
}

// Reloads as F5 does, and also tells her if the file has fewer variants than the catalog had.
fn Screen.reload_for_trade(edit self, edit told: List<Text>) -> Reading {
  claim if succeeds {
    result.has_lost_rows
      == (variants_in(@app.in_file.value) < variants_in((old @app).in_file.value))
  }

  known = @app.in_file.variant_count()
  shop_file.Contents { bytes, catalog: fresh } = shop_file.read(@path)
  missing = known - fresh.variant_count()
  if missing > 0 { told.push(wording.missing_variants(missing)) }
  changes = @take_up(fresh, edit told)
  Reading { bytes, has_lost_rows: missing > 0, has_changed_basket: not changes.is_empty() }
}

// Returns how the trade ended, or none if someone else has saved since the `reading`.
fn Screen.save(edit self, plan: Plan, reading: Reading, edit told: List<Text>) -> Verdict? {
  trade = plan.trade
  if reading.has_lost_rows { return :trouble("{trade.nothing_done}.") }

  // Both start from the stock as it is now, or another counter's sale since would be lost.
  wanted = match trade {
    :sale => shop_file.after_sale(reading.bytes, @app.in_file.value, plan.goods)
    :undo => shop_file.after_undo(reading.bytes, @app.in_file.value, plan.goods)
  }

  Saves.begin()
  @saves_begun += 1
  match shop_file.save_over(@path, reading.bytes, wanted) {
    :saved => {
      @record(plan)
      :done(plan.success)
    }
    :unconfirmed(why) => {
      @record(plan)
      told.push("The disk failed afterward, so a power cut could undo this: {why}")
      :trouble(plan.success)
    }
    :outdated => none
    :not_saved(why) => :trouble("{trade.nothing_done}. Can't save the file: {why}")
    :unknown(why) => {
      @last_sale = plan.last_sale_if_unknown
      told.push("It may have this {trade.name}, though the save failed: {why}")
      :trouble(trade.check_first)
    }
  }
}

// Call this once the file has the trade.
fn Screen.record(edit self, plan: Plan) {
  @last_sale = plan.last_sale_if_saved
  match plan.trade {
    :sale => {
      @app.record_sale()
      @open_basket = none
    }
    :undo => {
      selected = @selected_product()
      @app.record_undo(plan.goods)
      @select(selected)
    }
  }
}

// The sale that the Screen remembers may have been undone, or may no longer be the last.
fn Screen.warn_of_interruption(edit self) {
  (@saves_begun, @last_sale) = (Saves.count(), none)
  why = "It may have the last sale or undo, which was interrupted."
  @tell(:trouble(Trade.sale.check_first), [why])
}

// Every trade ends here.
fn Screen.tell(edit self, verdict: Verdict, told: [Text]) {
  (:done(line) | :trouble(line)) = verdict
  @notice = Notice([line] + told)
  if verdict is :trouble(_) { ignore_keys_typed_ahead() }
}

// Shows the file as it is now, and adds what she has to be `told`. Returns what that did to the
// basket.
fn Screen.take_up(edit self, take fresh: Catalog, edit told: List<Text>) -> List<BasketChange> {
  before = copy @app.in_file
  selected = @selected_product()
  Reload { renumbering, dropped_ticks, changes } = @app.reload(fresh)
  for change in changes { told.push(wording.basket_change(before.value, change)) }
  for tick in dropped_ticks { told.push(wording.dropped_tick(before.value, tick)) }

  @open_product = none
  @columns.follow(before.value, @app.in_file.value, renumbering)
  @select(if selected is some(position) { renumbering.product(position) } else { none })

  if not changes.is_empty() { ignore_keys_typed_ahead() }
  changes
}

fn Screen.selected_product(self) -> Size? { @app.results.listings.get(@selected)?.product }

// The selection goes to the top if the product isn't listed.
fn Screen.select(edit self, product: Size?) {
  @selected = @app.results.listings.find_where(listing => listing.product == product) else 0
}

// A key that she pressed before she could see the notice mustn't change the file, or wipe it.
fn ignore_keys_typed_ahead() { ui.hand_over() }
