// What the assistant has asked for, and whether a variant is that.
import ./catalog { Choice, Money, Variant, size_attribute }

// A word in the search box.
pub data Word { typed: Text, meaning: Meaning }

// A word names one of the catalog's sizes, or else has keys, of which a variant's search text has
// to have one. For a color, the description in that text doesn't count.
pub type Meaning = size(value: Size) | color(keys: List<Text>) | text(keys: List<Text>)

pub data Filters { words: List<Word> = [], ticks: List<Choice> = [], max_price: Money? = none }

// One filter that can be dropped by itself: a word, all the ticks on an attribute, or the limit.
pub type Filter = word(Word) | ticks(attribute: Size) | max_price

// The rule that every claim about a search is stated in. It takes the parts of a Filters, so that a
// claim can speak of one with a part changed.
pub spec fn satisfies(variant: Variant, words: [Word], ticks: [Choice], max_price: Money?) -> Bool {
  variant.stock > 0
    and (if max_price is some(limit) { variant.price <= limit })
    and (every word in words {
      match word.meaning {
        :size(value) => variant.values.get(size_attribute) == value
        :color(keys) => any key in keys { variant.text_before_description().contains(key) }
        :text(keys) => any key in keys { variant.search_text.contains(key) }
      }
    })
    and has_ticked_values(variant, ticks)
}

// For each attribute that has ticks, the variant has one of the ticked values.
pub spec fn has_ticked_values(variant: Variant, ticks: [Choice]) -> Bool {
  every tick in ticks {
    any other in ticks {
      other.attribute == tick.attribute and variant.values.get(other.attribute) == other.value
    }
  }
}

pub fn Filters.accepts(self, variant: Variant) -> Bool {
  claim result == satisfies(variant, @words, @ticks, @max_price)

  variant.stock > 0
    and @accepts_price(variant)
    and @ticks.all(tick => @has_tick_for(variant, tick.attribute))
    and @words.all(word => word.finds(variant))
}

pub spec fn Filters.is_active(self, filter: Filter) -> Bool {
  match filter {
    :word(word) => @words.has(word)
    :ticks(attribute) => any tick in @ticks { tick.attribute == attribute }
    :max_price => @max_price is not none
  }
}

pub fn Filters.active(self) -> List<Filter> {
  claim every filter: Filter { result.has(filter) == @is_active(filter) }
  claim result.all_distinct(filter => filter)

  var active = List<Filter>()
  for word in @words { active.push_unique(:word(word)) }
  for tick in @ticks { active.push_unique(:ticks(tick.attribute)) }
  if @max_price is not none { active.push(:max_price) }
  active
}

pub fn Filters.without(self, dropped: [Filter]) -> Filters {
  // Those filters go, the others stay, and nothing that matched is lost.
  claim every filter: Filter {
    result.is_active(filter) == (@is_active(filter) and not dropped.has(filter))
  }

  claim every tick: Choice {
    result.ticks.has(tick) == (@ticks.has(tick) and not dropped.has(:ticks(tick.attribute)))
  }

  claim every variant: Variant {
    if satisfies(variant, @words, @ticks, @max_price) {
      satisfies(variant, result.words, result.ticks, result.max_price)
    }
  }

  Filters {
    words: @words.filter(word => not dropped.has(:word(word))),
    ticks: @ticks.filter(tick => not dropped.has(:ticks(tick.attribute))),
    max_price: if dropped.has(:max_price) { none } else { @max_price },
  }
}

// Returns whether the variant gets past one of the active filters, whatever its stock.
pub fn Filters.passes(self, filter: Filter, variant: Variant) -> Bool {
  spec restocked = Variant { ..variant, stock: 1 }
  claim result == match filter {
    :word(word) => satisfies(restocked, [word], [], none)
    :ticks(attribute) => any tick in @ticks {
      tick.attribute == attribute and variant.values.get(attribute) == tick.value
    }
    :max_price => satisfies(restocked, [], [], @max_price)
  }

  match filter {
    :word(word) => word.finds(variant)
    :ticks(attribute) => @has_tick_for(variant, attribute)
    :max_price => @accepts_price(variant)
  }
}

fn Filters.accepts_price(self, variant: Variant) -> Bool {
  limit = @max_price else return true
  variant.price <= limit
}

fn Filters.has_tick_for(self, variant: Variant, attribute: Size) -> Bool {
  value = variant.values.get(attribute) else return false
  @ticks.has(Choice { attribute, value })
}

fn Word.finds(self, variant: Variant) -> Bool {
  match @meaning {
    :size(value) => variant.values.get(size_attribute) == value
    :color(keys) => keys.any(key => variant.text_before_description().contains(key))
    :text(keys) => keys.any(key => variant.search_text.contains(key))
  }
}
