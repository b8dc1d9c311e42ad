// What the assistant has asked for, and whether a variant is that.
import ./catalog { Choice, Money, Variant }

// A word in the search box. Its `key` is the form that's looked for in a variant's search text.
pub data Word { typed: Text, key: Text }

pub data Filters { words: List<Word> = [], ticks: List<Choice> = [], max_price: Money? = none }

// The rule that every claim about a search is stated in. It takes the parts of a Filters, so that a
// claim can speak of one with a part changed.
pub spec fn satisfies(variant: Variant, words: [Word], ticks: [Choice], max_price: Money?) -> Bool {
  variant.stock > 0
    and (if max_price is some(limit) { variant.price <= limit })
    and (every word in words { variant.search_text.contains(word.key) })
    and has_ticked_values(variant, ticks)
}

// For each attribute that has ticks, the variant has one of the ticked values.
pub spec fn has_ticked_values(variant: Variant, ticks: [Choice]) -> Bool {
  every tick in ticks {
    any other in ticks {
      other.attribute == tick.attribute and variant.values.get(other.attribute) == other.value
    }
  }
}

pub fn Filters.accepts(self, variant: Variant) -> Bool {
  claim result == satisfies(variant, @words, @ticks, @max_price)

  variant.stock > 0
    and @accepts_price(variant)
    and @ticks.all(tick => @has_tick_for(variant, tick.attribute))
    and @words.all(word => word.is_in(variant))
}

pub fn Filters.without_ticks_on(self, attribute: Size) -> Filters {
  Filters { ..self, ticks: @ticks.filter(tick => tick.attribute != attribute) }
}

fn Filters.accepts_price(self, variant: Variant) -> Bool {
  limit = @max_price else return true
  variant.price <= limit
}

fn Filters.has_tick_for(self, variant: Variant, attribute: Size) -> Bool {
  value = variant.values.get(attribute) else return false
  @ticks.has(Choice { attribute, value })
}

fn Word.is_in(self, variant: Variant) -> Bool { variant.search_text.contains(@key) }
