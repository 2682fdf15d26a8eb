// Writes a symbol's values as numbers, with its `decimals`.
import comparing/comparison { Comparison }
import decoding/images { Side }
import decoding/scaling { Scaling }
import symbols/symbol { Symbol }
import ./grid { shown_cells }

// Rounding can hide a change, as in 1.00 -> 1.00. So `ambiguous` has each rounded text that would
// stand for two different stored values, and those get more places.
internal data Numbers { comparison: read Comparison, symbol: read Symbol, ambiguous: Set<Text> }

// This may have to round every breakpoint of an axis, so only call it for numbers that will be
// shown.
internal fn Numbers.of(comparison: Comparison, symbol: Symbol) -> Numbers {
  claim identical(result.comparison, comparison) and identical(result.symbol, symbol)

  Numbers { comparison, symbol, ambiguous: ambiguous_texts(comparison, symbol) }
}

internal fn Numbers.text(self, side: Side, index: Int) -> Text {
  // It's that image's value in the symbol's own scaling. Only an integer with decimals is rounded,
  // and it has just that many places unless they'd be ambiguous.
  spec value = @comparison.value(side, @symbol, index)
  claim if @symbol.decimals is some(decimals) and value is :unsigned(_) | :signed(_) {
    is_ambiguous = @ambiguous.has(@symbol.scaling.fixed_text(value.integer(), decimals))
    result == @symbol.scaling.fixed_text(
      value.integer(),
      if is_ambiguous { @symbol.scaling.distinct_places() } else { decimals },
    )
  } else {
    result == @symbol.scaling.physical_text(value)
  }

  raw = @comparison.value(side, @symbol, index)
  scaling = @symbol.scaling
  places = @symbol.rounding_places() else return scaling.physical_text(raw)
  stored = raw.integer()
  rounded = scaling.fixed_text(stored, places)
  if not @ambiguous.has(rounded) { return rounded }
  scaling.fixed_text(stored, scaling.distinct_places())
}

fn ambiguous_texts(comparison: Comparison, symbol: Symbol) -> Set<Text> {
  places = symbol.rounding_places() else return Set()
  if places >= symbol.scaling.distinct_places() { return Set() }

  // An element that didn't change has the same value in both images.
  var values = elements_to_tell_apart(comparison, symbol)
    .map(index => comparison.value(:before, symbol, index).integer())
  for index in comparison.changed_elements(symbol) {
    values.push(comparison.value(:after, symbol, index).integer())
  }

  shared_texts(symbol.scaling, places, values)
}

fn shared_texts(scaling: Scaling, places: Size, values: [i128]) -> Set<Text> {
  // It has a text if and only if two different values are both rounded to it.
  spec texts = values.map(stored => scaling.fixed_text(stored, places))
  claim every i in 0..values.size {
    every j in 0..i {
      if values[i] != values[j] and texts[i] == texts[j] { result.has(texts[i]) }
    }
  }

  claim every text: Text {
    if result.has(text) {
      any i in 0..values.size {
        any j in 0..values.size {
          values[i] != values[j] and texts[i] == text and texts[j] == text
        }
      }
    }
  }

  var first_values = Map<Text, i128>(), shared = Set<Text>()
  for at, stored in values {
    invariant every i in 0..at {
      first_values.get(texts[i]) is some(first) and (first == values[i] or shared.has(texts[i]))
    }

    invariant every text: Text {
      if first_values.get(text) is some(first) {
        any i in 0..at { texts[i] == text and values[i] == first }
      }
    }

    invariant every text: Text {
      if shared.has(text) {
        any i in 0..at {
          any j in 0..at {
            values[i] != values[j] and texts[i] == text and texts[j] == text
          }
        }
      }
    }

    rounded = scaling.fixed_text(stored, places)
    if first_values.get_or_insert(rounded, stored) != stored { shared.add(rounded) }
  }

  shared
}

// Returns the indexes of the elements that mustn't look alike, which are those that the symbol's
// entry shows. For an axis it's all of them, since other entries may show any, and each has to read
// the same in them all.
fn elements_to_tell_apart(comparison: Comparison, symbol: Symbol) -> List<Int> {
  match symbol.shape {
    :map(rows, columns) => shown_cells(rows, columns, comparison.changed_elements(symbol))
    :curve(points) if comparison.symbol_table.user_count(symbol) > 0 =>
      List.filled_by(points, index => index)
    :curve(_) | :scalar => comparison.changed_elements(symbol)
  }
}
