// Puts the report together.
pub module

import comparing/comparison { Comparison }
import comparing/owners { OwnedSymbols }
import decoding/images { Side }
import decoding/span { Span }
import ./hex
import ./symbol_change
import ./text_table { indented_table }

// What the two images are called.
pub data ImageNames { before: Text, after: Text }

pub fn full_report(comparison: Comparison, names: ImageNames) -> Text {
  var sections: List<Text> = [summary(comparison, names)]
  for owned in owners.group(comparison.changed) { sections.push(owner_section(comparison, owned)) }
  if not comparison.unmapped.is_empty() { sections.push(unmapped_section(comparison)) }
  sections.join("\n")
}

// The part of the report that concerns one owner. Nobody owns the unmapped regions, so every owner
// hears of them. Their bytes are left to the hex excerpts.
pub fn owner_report(comparison: Comparison, names: ImageNames, owned: OwnedSymbols) -> Text {
  var sections: List<Text> = [summary(comparison, names), owner_section(comparison, owned)]
  if not comparison.unmapped.is_empty() {
    sections.push(unmapped_heading(comparison) + comparison.unmapped.map(region_line).join(""))
  }

  sections.join("\n")
}

fn summary(comparison: Comparison, names: ImageNames) -> Text {
  images = indented_table(
    [image_row(comparison, :before, names.before), image_row(comparison, :after, names.after)],
    [:left, :left, :right],
  )
  symbols = comparison.changed.size.with_noun("symbol", "symbols")
  regions = comparison.unmapped.size.with_noun("unmapped region", "unmapped regions")
  verdict = if comparison.changed.is_empty() and comparison.unmapped.is_empty() {
    "The images are identical."
  } else {
    "{symbols} and {regions} changed."
  }

  "Calibration changes\n{images}{verdict}\n"
}

fn image_row(comparison: Comparison, side: Side, name: Str) -> List<Text> {
  ["{side}", name, comparison.images.bytes(side).size.with_noun("byte", "bytes")]
}

fn owner_section(comparison: Comparison, owned: OwnedSymbols) -> Text {
  count = owned.symbols.size.with_noun("changed symbol", "changed symbols")
  changes = owned.symbols.map(symbol => symbol_change.explain(comparison, symbol))
  "== {owned.owner.as_str()}: {count} ==\n\n{changes.join("\n")}"
}

fn unmapped_heading(comparison: Comparison) -> Text {
  count =
    comparison.unmapped.sum(region => region.size()).with_noun("changed byte", "changed bytes")
  "== Unmapped: {count} that no symbol describes ==\n\n"
}

fn region_line(region: Span) -> Text { "{region}: {region.size().with_noun("byte", "bytes")}\n" }

const unmapped_bytes_per_line = 8

fn unmapped_section(comparison: Comparison) -> Text {
  var text = unmapped_heading(comparison)
  for region in comparison.unmapped {
    text.add(region_line(region))
    for line in hex.line_spans(region, unmapped_bytes_per_line) {
      before = hex.hex_bytes(comparison.images.bytes_in(:before, line))
      after = hex.hex_bytes(comparison.images.bytes_in(:after, line))
      text.add("  {before} -> {after}\n")
    }
  }

  text
}
