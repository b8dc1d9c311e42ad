// The shop's file on disk, which editors and other counters may change at any time.
import file_details
import io
import ./basket { Basket }
import ./catalog { Catalog }
import ./load
import ./sheet

// How long to wait for another counter that's saving. The screen stands still meanwhile.
const longest_wait = 10s

pub data Contents { bytes: List<u8>, catalog: Catalog }

// Why the file can't be used. `main` words this one way, and the screen another.
pub type Unusable = unreadable(io.Error) | invalid(sheet.Invalid)

pub fn read(path: Path) -> Contents {
  bytes = io.read(path) catch e { fail Unusable.unreadable(e) }
  loaded = load.from_csv(bytes) catch e { fail Unusable.invalid(e) }
  Contents { bytes, catalog: loaded }
}

// Returns the file's bytes once the basket has been sold.
pub fn after_sale(bytes: [u8], in_file: Catalog, sold: Basket) -> List<u8> {
  with_stock_moved(bytes, in_file, sold, sign: -1)
}

// Returns the file's bytes once these goods are back in stock.
pub fn after_undo(bytes: [u8], in_file: Catalog, returned: Basket) -> List<u8> {
  with_stock_moved(bytes, in_file, returned, sign: 1)
}

fn with_stock_moved(bytes: [u8], in_file: Catalog, goods: Basket, sign: Int) -> List<u8> {
  var stock_by_line = Map<Size, Size>()
  for place, quantity in goods.entries {
    variant = in_file.variant(place)
    stock_by_line[variant.line] = variant.stock + sign * quantity
  }

  sheet.with_stock(bytes, stock_by_line)
}

pub type Outcome =
  | saved
  // Someone else changed the file first, and it's been left alone.
  | outdated
  | not_saved(why: Text)
  // The file has the new bytes, but the disk failed afterward.
  | unconfirmed(why: Text)
  // The disk failed, and the file is unreadable or has been changed again.
  | unknown(why: Text)

type Outdated {}

// Saves `wanted`, but only over the very bytes that were `seen`. Counters take turns at this, so
// none saves over another's sale.
pub fn save_over(path: Path, seen: [u8], wanted: [u8]) -> Outcome {
  is_protected = is_read_only(path) catch e { return :not_saved(e.unquoted()) }
  if is_protected { return :not_saved("it's read-only") }

  var has_begun = false
  io.update(path, wait: longest_wait, now => {
    bytes = now else fail Outdated {}
    if bytes != seen { fail Outdated {} }
    has_begun = true
    copy wanted
  }) catch e {
    io.Error(error) = e else return :outdated
    if not has_begun or error.reason is :denied | :read_only { return :not_saved(error.unquoted()) }
    return after_failure(path, seen, wanted, error.unquoted())
  }

  :saved
}

// The system would let an administrator write such a file.
fn is_read_only(path: Path) -> Bool {
  file_details.metadata(path, follow: true) is some(file) and (file.mode & 0o222) == 0
}

// A save can fail once the new file is in place. If she were told that nothing was sold, her next
// Enter would lower the stock again. The same goes for an undo.
fn after_failure(path: Path, seen: [u8], wanted: [u8], why: Text) -> Outcome {
  now = io.read(path) catch _ { return :unknown(why) }
  if now == seen {
    :not_saved(why)
  } else if now == wanted {
    :unconfirmed(why)
  } else {
    :unknown(why)
  }
}
