// The shop's file on disk, which editors and other counters may change at any time.
import io
import ./basket { Basket }
import ./catalog { Catalog }
import ./load
import ./sheet

pub data Contents { bytes: List<u8>, catalog: Catalog }

// Why the file can't be used, in words.
pub data Unusable { why: Text }

pub fn read(path: Path) -> Contents {
  bytes = io.read(path) catch e { fail Unusable { why: e.unquoted() } }
  loaded = load.from_csv(bytes) catch sheet.Invalid(invalid) {
    fail Unusable { why: "line {invalid.line}: {invalid.problem.message().unquoted()}" }
  }

  Contents { bytes, catalog: loaded }
}

// Returns the file's bytes once the basket has been sold.
pub fn after_sale(bytes: [u8], in_file: Catalog, sold: Basket) -> List<u8> {
  var stock_by_line = Map<Size, Size>()
  for place, quantity in sold.entries {
    variant = in_file.variant(place)
    stock_by_line[variant.line] = variant.stock - quantity
  }

  sheet.with_stock(bytes, stock_by_line)
}
