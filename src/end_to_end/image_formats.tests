// Which images the command refuses as Intel HEX, S-records or ELF, and which it takes as raw bytes.
import decoding/record_writer { RecordStyle, as_records }
import decoding/sample_images { images_of }
import server/scenarios { checkpoint, read_file, run_command, write_file }
import symbols/sample_table { header }
import /src/main { compare_and_mail, compare_only, refused, report_of, with_tool }

const advice = "and not raw bytes. Convert it first, as objcopy -O binary does"

test "an image that's saved as records isn't decoded as if it were raw bytes" with scenarios {
  with_tool(() => {
    write_file("new.bin", ":080000000D48003C8041BB7B70\r\n:00000001FF\r\n")
    expect run_command(compare_and_mail) == refused("new.bin is Intel HEX, {advice}")

    write_file("old.bin", "S10B00000C80003C0040AA7BC7\r\nS9030000FC\r\n")
    expect run_command(compare_and_mail) == refused("old.bin is Motorola S-records, {advice}")
  })
}

test "text that's mostly comment is refused if a record has a line of its own" with scenarios {
  with_tool(() => {
    write_file("new.bin", "; This comment is far longer than the only record.\r:00000001FF\r")
    expect run_command(compare_only) == refused("new.bin is Intel HEX, {advice}")
  })
}

test "an image that's text is still raw if it only mentions a record" with scenarios {
  symbols = "{header}\nidle_speed,0,u8,,10,,rpm,,ann@example.com"
  var images = images_of("idle_speed: 80->85")
  mention = " end of file is :00000001FF here"
  images.before.extend(mention)
  images.after.extend(mention)
  with_tool(() => {
    expect report_of(symbols, images).ends_with("""
      1 symbol and 0 unmapped regions changed.

      == ann@example.com: 1 changed symbol ==

      idle_speed: scalar, u8, at 0x00000000
        800 -> 850 rpm

      """)
  })
}

test "records are refused whatever is around them, and so is ELF" with scenarios {
  hex = ":020000000C8072\r\n:00000001FF\r\n"
  s_records = "S10500000D48A5\r\nS9030000FC\r\n"
  (records, title) = each((hex, "Intel HEX"), (s_records, "Motorola S-records"))
  files: [(List<u8>, Str)] = [
    (concat([records.replace("\n", "")]), title),
    (concat([records.replace("\r\n", "")]), title),
    (concat([[0xff, 0xfe], records.bytes.flat_map(byte => [byte, 0])]), title),
    (concat(["; J", [0xf6], "rg\r\n", records]), title),
    (concat([records, [0; 500]]), title),
    (concat([records, [0xff; 500]]), title),
    (concat(["\u{7f}ELF0 rest"]), "ELF"),
  ]
  (contents, format) = files[each(0..files.size)]
  with_tool(() => {
    since = checkpoint()
    write_file("new.bin", contents)
    expect run_command("{compare_and_mail} -o report.txt")
      == refused("new.bin is {format}, {advice}")
    expect read_file("report.txt") is none and since.outgoing_calls("MAIL").is_empty()
  })
}

test "any image is compared as raw bytes, and refused as records" (
  image: [u8; 40],
  style: RecordStyle,
  is_before: Bool,
) with scenarios {
  name = if is_before { "old.bin" } else { "new.bin" }
  with_tool(() => {
    write_file(name, image)
    expect run_command(compare_only).exit_code == 0

    records = as_records(style, image)
    write_file(name, records)
    ran = run_command(compare_only)
    expect (ran.exit_code, ran.stdout) == (2, "")
    expect ran.stderr.contains("{name} is {style.title()}")

    // Firmware may have records among its strings.
    write_file(name, concat([image, "\n", records, "\n", [0], List.filled(records.size, u8(0x90))]))
    expect run_command(compare_only).exit_code == 0
  })
}
