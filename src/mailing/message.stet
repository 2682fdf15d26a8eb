// Writes the mail that one owner gets.
import smtp { Attachment, Mail, Mailbox }
import comparing/comparison { Comparison }
import comparing/owners { OwnedSymbols }
import decoding/images { Side }
import layout/hex
import layout/report { ImageNames }

internal fn compose(
  comparison: Comparison,
  names: ImageNames,
  sender: smtp.Address,
  owned: OwnedSymbols,
) -> Mail {
  // It goes to the owner and nobody else.
  claim result.to.size == 1 and result.to[0].address == owned.owner
  claim result.cc.is_empty() and result.bcc.is_empty()

  // It has the owner's part of the report, and their excerpt of each image under the right name.
  // The excerpts have all of the unmapped regions, or none if that's more than 1,000 bytes.
  spec unmapped_bytes = comparison.unmapped.sum(region => region.size())
  spec regions = if unmapped_bytes <= 1000 { comparison.unmapped } else { [] }
  claim result.text == report.owner_report(comparison, names, owned)
  claim result.attachments is [first, second]
    and first.name == "before-hex.txt"
    and first.bytes == hex.excerpt_of(comparison.images, :before, owned.symbols, regions)
    and second.name == "after-hex.txt"
    and second.bytes == hex.excerpt_of(comparison.images, :after, owned.symbols, regions)

  text = report.owner_report(comparison, names, owned)
  Mail {
    sender: Mailbox { name: "", address: sender },
    to: [Mailbox { name: "", address: owned.owner }],
    subject: "Calibration changes: {owned.symbols.size.with_commas()} of your symbols in {names.after}",
    text,
    // Many mail programs show plain text in a font that skews the grids.
    html: "<pre>{text}</pre>",
    attachments: [
      excerpt_file(comparison, :before, owned),
      excerpt_file(comparison, :after, owned),
    ],
  }
}

fn excerpt_file(comparison: Comparison, side: Side, owned: OwnedSymbols) -> Attachment {
  regions = report.mailed_regions(comparison)
  Attachment {
    name: "{side}-hex.txt",
    media_type: "text/plain",
    bytes: hex.excerpt(comparison.images, side, owned.symbols, regions).into_bytes(),
  }
}
