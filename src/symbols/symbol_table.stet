// A set of symbols in which no two share a byte. A comparison needs one, and only this module can
// make one, so an overlap is always refused first.
pub module

import ./symbol { Symbol }

pub type SymbolTable { pub readonly symbols: List<Symbol> }
  // Each symbol ends before any later one starts.
  claim every i in 0..@symbols.size {
    every j in i + 1..@symbols.size { @symbols[i].end() <= @symbols[j].address }
  }

pub data Overlap { first: Symbol, second: Symbol }

pub Overlap is Shown {
  fn text(self) -> Text {
    "{@first.name} ({@first.span()}) overlaps {@second.name} ({@second.span()})"
  }
}

pub spec fn share_a_byte(a: Symbol, b: Symbol) -> Bool {
  max(a.address, b.address) < min(a.end(), b.end())
}

pub spec fn has_overlap(symbols: [Symbol]) -> Bool {
  any i in 0..symbols.size {
    any j in 0..symbols.size { i != j and share_a_byte(symbols[i], symbols[j]) }
  }
}

// The symbols may come in any order. Fails with an Overlap.
pub fn SymbolTable.of(symbols: [Symbol]) -> SymbolTable fails Overlap {
  claim fails == has_overlap(symbols)
  claim if succeeds { is_permutation(result.symbols, symbols) }

  sorted = symbols.sorted_by(symbol => symbol.address)
  for at in 1..sorted.size {
    if sorted[at - 1].end() > sorted[at].address {
      fail Overlap { first: sorted[at - 1], second: sorted[at] }
    }
  }

  SymbolTable { symbols: sorted }
}

// Whether the byte at this address belongs to a symbol.
pub fn SymbolTable.describes(self, address: Int) -> Bool {
  claim result == @symbols.any(symbol => symbol.covers(address))

  starting_by_then = @symbols.partition_point(symbol => symbol.address <= address)
  starting_by_then > 0 and @symbols[starting_by_then - 1].covers(address)
}
