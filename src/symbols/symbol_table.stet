// A set of symbols in which no two share a byte, and every axis fits. A comparison needs one, and
// only this module can make one, so an overlap or a wrong axis is always refused first.
pub module

import ./axis { BadAxis, axis_fault }
import ./symbol { Direction, Symbol }

pub type SymbolTable {
  pub readonly symbols: List<Symbol>,
  positions: Map<Text, Int>,    // Where each name is in `symbols`.
  user_counts: Map<Text, Int>,  // How many symbols name each axis.
}
  // Each symbol ends before any later one starts.
  claim every i in 0..@symbols.size {
    every j in i + 1..@symbols.size { @symbols[i].end() <= @symbols[j].address }
  }

pub data Overlap { first: Symbol, second: Symbol }

pub Overlap is Shown {
  fn text(self) -> Text {
    "{@first.name} ({@first.span()}) overlaps {@second.name} ({@second.span()})"
  }
}

pub spec fn share_a_byte(a: Symbol, b: Symbol) -> Bool {
  max(a.address, b.address) < min(a.end(), b.end())
}

pub spec fn has_overlap(symbols: [Symbol]) -> Bool {
  any i in 0..symbols.size {
    any j in 0..symbols.size { i != j and share_a_byte(symbols[i], symbols[j]) }
  }
}

// The symbols may come in any order.
pub fn SymbolTable.of(symbols: [Symbol]) -> SymbolTable fails Overlap | BadAxis {
  claim (fails Overlap) == has_overlap(symbols)
  claim if succeeds { is_permutation(result.symbols, symbols) }

  sorted = symbols.sorted_by(symbol => symbol.address)
  for at in 1..sorted.size {
    if sorted[at - 1].end() > sorted[at].address {
      fail Overlap { first: sorted[at - 1], second: sorted[at] }
    }
  }

  var positions = Map<Text, Int>()
  for at, symbol in sorted { positions[symbol.name] = at }

  for symbol in sorted {
    for direction in Direction.all {
      name = symbol.axis_name(direction) else continue
      if axis_fault(symbol, direction, find(sorted, positions, name)) is some(fault) {
        fail BadAxis { symbol: symbol.name, direction, axis: name, fault }
      }
    }
  }

  SymbolTable { symbols: sorted, positions, user_counts: count_users(sorted) }
}

fn count_users(symbols: [Symbol]) -> Map<Text, Int> {
  var counts = Map<Text, Int>()
  for symbol in symbols {
    if symbol.row_axis is some(name) { counts.increment(name) }
    if symbol.column_axis is some(name) and symbol.row_axis != name { counts.increment(name) }
  }

  counts
}

fn find(symbols: [Symbol], positions: Map<Text, Int>, name: Str) -> read Symbol? {
  symbols[try positions.get(name)]
}

// Returns the curve that one of this table's symbols names as an axis, or none if it names none.
pub fn SymbolTable.axis(self, symbol: Symbol, direction: Direction) -> read Symbol? {
  name = try symbol.axis_name(direction)
  find(@symbols, @positions, name) else panic("the table's axes were checked")
}

// How many symbols name this one as an axis.
pub fn SymbolTable.user_count(self, symbol: Symbol) -> Int { @user_counts.get(symbol.name) else 0 }

// Whether the byte at this address belongs to a symbol.
pub fn SymbolTable.describes(self, address: Int) -> Bool {
  claim result == @symbols.any(symbol => symbol.covers(address))

  starting_by_then = @symbols.partition_point(symbol => symbol.address <= address)
  starting_by_then > 0 and @symbols[starting_by_then - 1].covers(address)
}
