// Finds the symbols that changed, and the changed bytes that no symbol describes.
pub module

import decoding/element { Raw, is_meaning, stored_number }
import decoding/images { Images, Side }
import decoding/span { Span }
import symbols/symbol { Direction, Symbol }
import symbols/symbol_table { SymbolTable }

// Both lists are in order of address.
pub type Comparison {
  pub readonly symbol_table: SymbolTable,
  pub readonly images: Images,
  pub readonly changed: List<Symbol>,
  pub readonly unmapped: List<Span>,
}

// The table was probably made for other images, or for another base address.
pub data OutsideImage { symbol: Symbol, side: Side, base: Int, image_size: Int }

pub OutsideImage is Shown {
  fn text(self) -> Text {
    image = if @image_size == 0 {
      "empty"
    } else {
      "{Span { start: @base, end: @base + @image_size }}"
    }

    "{@symbol.name} ({@symbol.span()}) doesn't fit in the {@side} image ({image})"
  }
}

pub fn compare(take symbol_table: SymbolTable, take images: Images) -> Comparison
    fails OutsideImage {
  spec symbols = (old symbol_table).symbols
  claim succeeds == symbols.all(
    symbol => (old images).has(:before, symbol.span()) and (old images).has(:after, symbol.span())
  )
  claim if succeeds { result.images == old images }
  claim if succeeds { identical(result.symbol_table, old symbol_table) }

  // A symbol is reported if and only if a byte changed in it or in one of its axes, and never
  // twice.
  claim if succeeds {
    result.changed == symbols.filter(
      symbol => result.images.differ_in(symbol.span())
        or symbols.any(
          axis => symbol.names_axis(axis.name) and result.images.differ_in(axis.span())
        )
    )
  }

  claim if succeeds {
    every i in 0..result.changed.size {
      every j in i + 1..result.changed.size { result.changed[i].end() <= result.changed[j].address }
    }
  }

  // Whoever uses a breakpoint that moved is reported, and so is the axis itself.
  claim if succeeds {
    every user in symbols {
      every axis in symbols {
        every address: Int {
          if user.names_axis(axis.name)
              and axis.covers(address)
              and result.images.differ_at(address) {
            result.changed.has(user) and result.changed.has(axis)
          }
        }
      }
    }
  }

  // The unmapped regions hold exactly the changed bytes that are outside every symbol.
  claim if succeeds {
    every address: Int {
      result.unmapped.any(region => region.has(address))
        == (result.images.differ_at(address) and not symbols.any(symbol => symbol.covers(address)))
    }
  }

  // No byte is in two regions, and a run of such bytes isn't split.
  claim if succeeds { are_in_order_and_apart(result.unmapped) }

  // No changed byte goes unexplained.
  claim if succeeds {
    every address: Int {
      if result.images.differ_at(address) {
        result.changed.any(symbol => symbol.covers(address))
          or result.unmapped.any(region => region.has(address))
      }
    }
  }

  for symbol in symbol_table.symbols {
    require_inside(images, :before, symbol)
    require_inside(images, :after, symbol)
  }

  changed = symbol_table.symbols.filter(symbol => has_changed(symbol_table, images, symbol))
  unmapped = unmapped_regions(symbol_table, images)
  Comparison { symbol_table, images, changed, unmapped }
}

fn has_changed(symbol_table: SymbolTable, images: Images, symbol: Symbol) -> Bool {
  claim result
    == (images.differ_in(symbol.span())
      or symbol_table.symbols.any(
        axis => symbol.names_axis(axis.name) and images.differ_in(axis.span())
      ))

  images.differ_in(symbol.span())
    or Direction.all.any(
      direction => symbol_table.axis(symbol, direction) is some(axis)
        and images.differ_in(axis.span())
    )
}

spec fn are_in_order_and_apart(regions: [Span]) -> Bool {
  every i in 0..regions.size {
    every j in i + 1..regions.size { regions[i].end < regions[j].start }
  }
}

fn require_inside(images: Images, side: Side, symbol: Symbol) {
  if not images.has(side, symbol.span()) {
    fail OutsideImage { symbol, side, base: images.base, image_size: images.bytes(side).size }
  }
}

// Changed bytes that are next to each other make one region.
fn unmapped_regions(symbol_table: SymbolTable, images: Images) -> List<Span> {
  claim every address: Int {
    result.any(region => region.has(address))
      == (images.differ_at(address) and not symbol_table.describes(address))
  }

  claim are_in_order_and_apart(result)

  var regions = List<Span>()
  for address in images.base..images.end() {
    // The regions so far are right for every earlier address.
    invariant every other: Int {
      regions.any(region => region.has(other))
        == (other < address and images.differ_at(other) and not symbol_table.describes(other))
    }

    invariant are_in_order_and_apart(regions)
    invariant every region in regions { region.end <= address }

    if not images.differ_at(address) or symbol_table.describes(address) { continue }

    if edit regions.last() is some(last) and last.end == address {
      last.end += 1
    } else {
      regions.push(Span { start: address, end: address + 1 })
    }
  }

  regions
}

// Returns a symbol's value in one image. Its elements are counted from 0, a row at a time.
pub fn Comparison.value(self, side: Side, symbol: Symbol, index: Int) -> Raw {
  require @images.has(side, symbol.span()), 0 <= index < symbol.shape.element_count()
  spec size = symbol.encoding.element.size
  spec at = symbol.address - @images.base + index * size
  claim is_meaning(
    result,
    symbol.encoding.element,
    stored_number(@images.bytes(side)[at..at + size], symbol.encoding.order),
  )

  symbol.encoding.decode(@images.bytes_in(side, symbol.element_span(index)))
}

// Returns the indexes of a symbol's elements that have a changed byte, in order.
pub fn Comparison.changed_elements(self, symbol: Symbol) -> List<Int> {
  claim result == range_list(0, symbol.shape.element_count())
    .filter(index => @images.differ_in(symbol.element_span(index)))

  var indexes = List<Int>()
  for index in 0..symbol.shape.element_count() {
    if @images.differ_in(symbol.element_span(index)) { indexes.push(index) }
  }

  indexes
}

// Whether a curve's points in the after image step both up and down, or any is a NaN. Stored values
// will do, since scaling either keeps every step's direction or reverses every one.
pub fn Comparison.is_out_of_order(self, curve: Symbol) -> Bool {
  require @images.has(:after, curve.span())
  spec size = curve.shape.element_count()
  claim result
    == ((any at in 0..size { @value(:after, curve, at).is_nan() })
      or ((any at in 1..size {
        @value(:after, curve, at - 1).is_below(@value(:after, curve, at))
      })
        and any at in 1..size {
          @value(:after, curve, at).is_below(@value(:after, curve, at - 1))
        }))

  var steps_up = false, steps_down = false
  for index in 0..curve.shape.element_count() {
    invariant not any at in 0..index { @value(:after, curve, at).is_nan() }
    invariant steps_up == any at in 1..index {
      @value(:after, curve, at - 1).is_below(@value(:after, curve, at))
    }

    invariant steps_down == any at in 1..index {
      @value(:after, curve, at).is_below(@value(:after, curve, at - 1))
    }

    point = @value(:after, curve, index)
    if point.is_nan() { return true }
    if index == 0 { continue }

    previous = @value(:after, curve, index - 1)
    if previous.is_below(point) { steps_up = true }
    if point.is_below(previous) { steps_down = true }
  }

  steps_up and steps_down
}
