// Writes a symbol's values as numbers, with its `decimals`.
import comparing/comparison { Comparison }
import decoding/element { Raw }
import decoding/images { Side }
import symbols/symbol { Direction, Symbol }
import ./grid { shown_cells }

// Rounding can hide a change, as in 1.00 -> 1.00. So `ambiguous` has each rounded text that would
// stand for two different stored values, and those get more places.
internal data Numbers { comparison: read Comparison, symbol: read Symbol, ambiguous: Set<Text> }

internal fn Numbers.of(comparison: Comparison, symbol: Symbol) -> Numbers {
  Numbers { comparison, symbol, ambiguous: ambiguous_texts(comparison, symbol) }
}

// Returns the numbers of the symbol's axis in this direction, if it has one.
internal fn Numbers.of_axis(
  comparison: Comparison,
  symbol: Symbol,
  direction: Direction,
) -> Numbers? {
  Numbers.of(comparison, try comparison.symbol_table.axis(symbol, direction))
}

internal fn Numbers.text(self, side: Side, index: Int) -> Text {
  raw = @comparison.value(side, @symbol, index)
  scaling = @symbol.scaling
  places = @symbol.decimals else return scaling.physical_text(raw)
  rounded = scaling.fixed_text(raw, places)
  if @ambiguous.has(rounded) { scaling.fixed_text(raw, scaling.distinct_places()) } else { rounded }
}

fn ambiguous_texts(comparison: Comparison, symbol: Symbol) -> Set<Text> {
  var ambiguous = Set<Text>()
  places = symbol.decimals else return ambiguous
  if symbol.encoding.element is :f16 | :f32 or places >= symbol.scaling.distinct_places() {
    return ambiguous
  }

  var first_values = Map<Text, Raw>()
  for index in shown_elements(comparison, symbol) {
    for side in Side.all {
      raw = comparison.value(side, symbol, index)
      rounded = symbol.scaling.fixed_text(raw, places)
      if first_values.get_or_insert(rounded, raw) != raw { ambiguous.add(rounded) }
    }
  }

  ambiguous
}

// Returns the indexes of the elements that the symbol's entry shows. Other entries may show any of
// an axis's, and each has to read the same in them all.
fn shown_elements(comparison: Comparison, symbol: Symbol) -> List<Int> {
  match symbol.shape {
    :map(rows, columns) => shown_cells(rows, columns, comparison.changed_elements(symbol))
    :curve(points) if comparison.symbol_table.user_count(symbol) > 0 =>
      List.filled_by(points, index => index)
    :curve(_) | :scalar => comparison.changed_elements(symbol)
  }
}
