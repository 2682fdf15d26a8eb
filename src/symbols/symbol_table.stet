// A set of symbols in which no two share a byte, and every axis fits. A comparison needs one, and
// only this module can make one, so an overlap or a wrong axis is always refused first.
pub module

import ./axis { BadAxis, axis_fault, can_label }
import ./symbol { Direction, Symbol }

pub type SymbolTable {
  pub readonly symbols: List<Symbol>,
  positions: Map<Text, Int>,    // Where each name is in `symbols`.
  user_counts: Map<Text, Int>,  // How many symbols name each axis.
}
  // Each symbol ends before any later one starts.
  claim every i in 0..@symbols.size {
    every j in i + 1..@symbols.size { @symbols[i].end() <= @symbols[j].address }
  }

  claim is_index(@positions, @symbols)
  claim every symbol in @symbols { has_fitting_axes(@symbols, symbol) }
  claim counts_users(@user_counts, @symbols)

// Each name leads to the one symbol that has it.
spec fn is_index(positions: Map<Text, Int>, symbols: [Symbol]) -> Bool {
  (every name, at in positions { 0 <= at < symbols.size and symbols[at].name == name })
    and every at, symbol in symbols { positions.get(symbol.name) == at }
}

spec fn counts_users(counts: Map<Text, Int>, symbols: [Symbol]) -> Bool {
  every name: Text {
    (counts.get(name) else 0) == symbols.count(symbol => symbol.names_axis(name))
  }
}

pub spec fn has_fitting_axes(symbols: [Symbol], symbol: Symbol) -> Bool {
  axis_fits(symbols, symbol, :row) and axis_fits(symbols, symbol, :column)
}

spec fn axis_fits(symbols: [Symbol], symbol: Symbol, direction: Direction) -> Bool {
  name = symbol.axis_name(direction) else return true
  any axis in symbols { axis.name == name and can_label(axis, symbol, direction) }
}

pub spec fn have_different_names(symbols: [Symbol]) -> Bool {
  every i in 0..symbols.size {
    every j in 0..symbols.size { i == j or symbols[i].name != symbols[j].name }
  }
}

pub data Overlap { first: Symbol, second: Symbol }

pub Overlap is Shown {
  fn text(self) -> Text {
    "{@first.name} ({@first.span()}) overlaps {@second.name} ({@second.span()})"
  }
}

pub spec fn share_a_byte(a: Symbol, b: Symbol) -> Bool {
  max(a.address, b.address) < min(a.end(), b.end())
}

pub spec fn has_overlap(symbols: [Symbol]) -> Bool {
  any i in 0..symbols.size {
    any j in 0..symbols.size { i != j and share_a_byte(symbols[i], symbols[j]) }
  }
}

// The symbols may come in any order.
pub fn SymbolTable.of(symbols: [Symbol]) -> SymbolTable fails Overlap | BadAxis {
  proved require have_different_names(symbols)
  claim (fails Overlap) == has_overlap(symbols)
  claim succeeds
    == (not has_overlap(symbols) and every symbol in symbols { has_fitting_axes(symbols, symbol) })
  claim if succeeds { is_permutation(result.symbols, symbols) }

  sorted = symbols.sorted_by(symbol => symbol.address)
  for at in 1..sorted.size {
    if sorted[at - 1].end() > sorted[at].address {
      fail Overlap { first: sorted[at - 1], second: sorted[at] }
    }
  }

  proof order_is_ignored(sorted, symbols)
  positions = index_by_name(sorted)
  for symbol in sorted {
    check_axis(sorted, positions, symbol, :row)
    check_axis(sorted, positions, symbol, :column)
  }

  SymbolTable { symbols: sorted, positions, user_counts: count_users(sorted) }
}

// An axis may be anywhere in the table.
proof fn order_is_ignored(a: [Symbol], b: [Symbol]) {
  require is_permutation(a, b)
  claim (every symbol in a { has_fitting_axes(a, symbol) })
    == every symbol in b { has_fitting_axes(b, symbol) }

  prove every symbol in a { b.has(symbol) }
  prove every symbol in b { a.has(symbol) }
}

fn index_by_name(symbols: [Symbol]) -> Map<Text, Int> {
  proved require have_different_names(symbols)
  claim is_index(result, symbols)

  var positions = Map<Text, Int>()
  for at, symbol in symbols { positions[symbol.name] = at }
  positions
}

fn check_axis(symbols: [Symbol], positions: Map<Text, Int>, symbol: Symbol, direction: Direction) {
  proved require is_index(positions, symbols)
  claim succeeds == axis_fits(symbols, symbol, direction)

  name = symbol.axis_name(direction) else return
  if axis_fault(symbol, direction, find(symbols, positions, name)) is some(fault) {
    fail BadAxis { symbol: symbol.name, direction, axis: name, fault }
  }
}

fn count_users(symbols: [Symbol]) -> Map<Text, Int> {
  claim counts_users(result, symbols)

  var counts = Map<Text, Int>()
  for symbol in symbols {
    if symbol.row_axis is some(name) { counts.increment(name) }
    if symbol.column_axis is some(name) and symbol.row_axis != name { counts.increment(name) }
  }

  counts
}

fn find(symbols: [Symbol], positions: Map<Text, Int>, name: Str) -> read Symbol? {
  symbols[try positions.get(name)]
}

// Returns the curve that one of this table's symbols names as an axis, or none if it names none.
pub fn SymbolTable.axis(self, symbol: Symbol, direction: Direction) -> read Symbol? {
  claim (result is none) == (symbol.axis_name(direction) is none)
  claim if result is some(axis) {
    @symbols.has(axis) and symbol.axis_name(direction) == axis.name
  }

  name = try symbol.axis_name(direction)
  find(@symbols, @positions, name) else panic("the table's axes were checked")
}

// How many symbols name this one as an axis.
pub fn SymbolTable.user_count(self, symbol: Symbol) -> Int {
  claim result == @symbols.count(user => user.names_axis(symbol.name))

  @user_counts.get(symbol.name) else 0
}

// Whether the byte at this address belongs to a symbol.
pub fn SymbolTable.describes(self, address: Int) -> Bool {
  claim result == @symbols.any(symbol => symbol.covers(address))

  starting_by_then = @symbols.partition_point(symbol => symbol.address <= address)
  starting_by_then > 0 and @symbols[starting_by_then - 1].covers(address)
}
