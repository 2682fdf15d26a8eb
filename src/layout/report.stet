// Puts the report together.
pub module

import comparing/comparison { Comparison }
import comparing/owners { OwnedSymbols }
import decoding/images { Images, Side }
import decoding/span { Span, address_text }
import ./hex
import ./symbol_change { explain }
import ./text_table { indented_table }

// What the two images are called.
pub data ImageNames { before: Text, after: Text }

// Whoever reads about images of different sizes has to be told that one may be shifted.
pub spec fn warns_if_sizes_differ(text: [u8], images: Images) -> Bool {
  images.before.size == images.after.size
    or text.contains(
      "The images differ in size, so check that both start at " + address_text(images.base) + "."
    )
}

// A converter starts each image at its own lowest record, so one that gained a record is shifted.
// The bytes can't show that, but the sizes may.
pub fn size_warning(images: Images) -> Text? {
  claim (result is none) == (images.before.size == images.after.size)

  if images.before.size == images.after.size { return none }
  "The images differ in size, so check that both start at {address_text(images.base)}."
}

pub fn full_report(comparison: Comparison, names: ImageNames) -> Text {
  // After the summary, each owner has one section. The unmapped regions come last.
  spec owner_sections =
    owners.group(comparison.changed).map(owned => owner_section(comparison, owned))
  spec unmapped = if comparison.unmapped.is_empty() { [] } else { [unmapped_section(comparison)] }
  claim result == ([summary(comparison, names)] + owner_sections + unmapped).join("\n")

  // No changed symbol is left out.
  claim every symbol in comparison.changed { result.contains(explain(comparison, symbol)) }

  var sections: List<Text> = [summary(comparison, names)]
  groups = owners.group(comparison.changed)
  sections += groups.map(owned => owner_section(comparison, owned))
  if not comparison.unmapped.is_empty() { sections.push(unmapped_section(comparison)) }

  prove every at, owned in groups { sections[at + 1] == owner_section(comparison, owned) }
  prove every at, owned in groups {
    every symbol in owned.symbols { sections.join("\n").contains(explain(comparison, symbol)) }
  } by {
    joining_keeps(sections, at + 1, explain(comparison, symbol))
  }

  sections.join("\n")
}

// What one of the sections contains is still there when they're joined.
proof fn joining_keeps(sections: [[u8]], at: Int, piece: [u8]) {
  require 0 <= at < sections.size, sections[at].contains(piece)
  claim sections.join("\n").contains(piece)

  prove every section in sections { sections.join("\n").contains(section) }
}

// The part of the report that concerns one owner. Nobody owns the unmapped regions, so every owner
// hears of them. Their bytes are left to the hex excerpts, or to the report if there are too many.
pub fn owner_report(comparison: Comparison, names: ImageNames, owned: OwnedSymbols) -> Text {
  // It has no other owner's section. It lists each unmapped region once, or says where they are if
  // they have more than 1,000 bytes in all.
  spec start = summary(comparison, names) + "\n" + owner_section(comparison, owned)
  spec unmapped_bytes = comparison.unmapped.sum(region => region.size())
  spec regions = if unmapped_bytes <= 1000 {
    comparison.unmapped.map(region => region_line(region)).join("")
  } else {
    count = comparison.unmapped.size.with_noun("region")
    first = address_text(comparison.unmapped[0].start)
    last = address_text(comparison.unmapped[comparison.unmapped.size - 1].end - 1)
    "Too many to mail: "
      + count
      + " within "
      + first
      + "-"
      + last
      + ". The report lists them all.\n"
  }

  claim result
    == if comparison.unmapped.is_empty() {
      start
    } else {
      start + "\n" + unmapped_heading(comparison) + regions
    }

  // None of the owner's symbols is left out.
  claim every symbol in owned.symbols { result.contains(explain(comparison, symbol)) }

  var sections: List<Text> = [summary(comparison, names), owner_section(comparison, owned)]
  if not comparison.unmapped.is_empty() {
    mailed = mailed_regions(comparison)
    listing = if mailed.is_empty() {
      too_many_line(comparison.unmapped)
    } else {
      mailed.map(region_line).join("")
    }

    // Without this step, the first claim takes the prover a minute.
    prove listing == regions
    sections.push(unmapped_heading(comparison) + listing)
  }

  sections.join("\n")
}

// Rebuilt code changes so many unmapped bytes that a relay would refuse a mail with them all.
const max_mailed_unmapped_bytes = 1000

// Returns the unmapped regions that a mail lists and has in its excerpts, which is all or none.
pub fn mailed_regions(comparison: Comparison) -> [Span] {
  unmapped_bytes = comparison.unmapped.sum(region => region.size())
  if unmapped_bytes <= max_mailed_unmapped_bytes { comparison.unmapped } else { [] }
}

fn too_many_line(regions: [Span]) -> Text {
  require not regions.is_empty()

  count = regions.size.with_noun("region", "regions")
  (first, last) = (address_text(regions[0].start), address_text(regions[regions.size - 1].end - 1))
  "Too many to mail: {count} within {first}-{last}. The report lists them all.\n"
}

fn summary(comparison: Comparison, names: ImageNames) -> Text {
  // It ends with the verdict, and then any warning.
  spec ending = if size_warning(comparison.images) is some(line) { line + "\n" } else { "" }
  claim result.ends_with(ending)
  claim result.ends_with("The images are identical.\n" + ending)
    == (comparison.changed.is_empty() and comparison.unmapped.is_empty())

  images = indented_table(
    [image_row(comparison, :before, names.before), image_row(comparison, :after, names.after)],
    [:left, :left, :right],
  )
  symbols = comparison.changed.size.with_noun("symbol", "symbols")
  regions = comparison.unmapped.size.with_noun("unmapped region", "unmapped regions")
  verdict = if comparison.changed.is_empty() and comparison.unmapped.is_empty() {
    "The images are identical."
  } else {
    "{symbols} and {regions} changed."
  }

  warning = if size_warning(comparison.images) is some(line) { "{line}\n" } else { "" }
  "Calibration changes\n{images}{verdict}\n{warning}"
}

fn image_row(comparison: Comparison, side: Side, name: Str) -> List<Text> {
  ["{side}", name, comparison.images.bytes(side).size.with_noun("byte", "bytes")]
}

fn owner_section(comparison: Comparison, owned: OwnedSymbols) -> Text {
  // It explains each of the owner's symbols once, and no others.
  spec heading =
    "== {owned.owner.as_str()}: {owned.symbols.size.with_noun("changed symbol")} ==\n\n"
  claim result == heading + owned.symbols.map(symbol => explain(comparison, symbol)).join("\n")
  claim every symbol in owned.symbols { result.contains(explain(comparison, symbol)) }

  count = owned.symbols.size.with_noun("changed symbol", "changed symbols")
  changes = owned.symbols.map(symbol => explain(comparison, symbol))
  "== {owned.owner.as_str()}: {count} ==\n\n{changes.join("\n")}"
}

fn unmapped_heading(comparison: Comparison) -> Text {
  // It's all that a mail says of how many there are, when it doesn't list them.
  spec bytes = comparison.unmapped.sum(region => region.end - region.start)
  claim result.starts_with("== Unmapped: " + bytes.with_noun("changed byte"))

  count =
    comparison.unmapped.sum(region => region.size()).with_noun("changed byte", "changed bytes")
  "== Unmapped: {count} that no symbol describes ==\n\n"
}

fn region_line(region: Span) -> Text {
  claim result.starts_with(address_text(region.start))
  claim result.ends_with(": {(region.end - region.start).with_noun("byte")}\n")

  "{region}: {region.size().with_noun("byte", "bytes")}\n"
}

const unmapped_bytes_per_line = 8

fn unmapped_section(comparison: Comparison) -> Text {
  // Each region is there once, with all of its bytes in both images.
  claim result
    == unmapped_heading(comparison) + comparison.unmapped.flat_map(
      region => region_line(region) + byte_changes(comparison.images, region)
    )

  var text = unmapped_heading(comparison)
  for region in comparison.unmapped {
    text.add(region_line(region))
    for line in hex.line_spans(region, unmapped_bytes_per_line) {
      before = hex.hex_bytes(comparison.images.bytes_in(:before, line))
      after = hex.hex_bytes(comparison.images.bytes_in(:after, line))
      text.add("  {before} -> {after}\n")
    }
  }

  text
}

spec fn byte_changes(images: Images, region: Span) -> [u8] {
  hex.lines_of(region, unmapped_bytes_per_line).flat_map(
    line => "  "
      + hex.hex_of(images, :before, line)
      + " -> "
      + hex.hex_of(images, :after, line)
      + "\n"
  )
}
