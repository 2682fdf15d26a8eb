// Runs the real main on a simulated machine. The tests here are about the options and the files
// that they name, and those in end_to_end/ use the same helpers for the rest.
import server/scenarios {
  CommandResult, check_all_or_nothing, checkpoint, mail_relay_address, read_file, remove_file,
  run_command, write_file,
}
import decoding/sample_images { images_of }
import symbols/sample_table { header }

pub const symbols_csv = """
  {header}
  idle_speed,0,u16,big,0.25,0,rpm,,ann@example.com
  warmup,2,f16,little,,,,2,bo@example.com
  limit,7,i8,,,,Nm,,cy@example.com
  """

pub const revisions = images_of("""
  idle_speed: 0x0c80->0x0d48
  warmup:     0x003c 0x0040->0x8041
  unmapped:   0xaa->0xbb
  limit:      123
  """)

pub const expected_report = """
  Calibration changes
    before  old.bin  8 bytes
    after   new.bin  8 bytes
  2 symbols and 1 unmapped region changed.

  == ann@example.com: 1 changed symbol ==

  idle_speed: scalar, u16 big-endian, at 0x00000000-0x00000001
    800 -> 850 rpm

  == bo@example.com: 1 changed symbol ==

  warmup: curve, f16 little-endian, at 0x00000002-0x00000005
    1 of 2 points changed
    point  before  after
      [1]       2   2.75

  == Unmapped: 1 changed byte that no symbol describes ==

  0x00000006: 1 byte
    aa -> bb

  """

pub const compare_only = "old.bin new.bin -s symbols.csv --no-mail"
pub const compare_and_mail = "old.bin new.bin -s symbols.csv --from tool@example.com"

// The machine starts with the table and the images above, and has a relay that accepts every mail.
pub fn with_tool(scene: fn()) {
  files: [(Str, [u8])] = [
    ("old.bin", revisions.before),
    ("new.bin", revisions.after),
    ("symbols.csv", symbols_csv.bytes),
  ]
  settings: [Str] = ["SMTP={mail_relay_address("relay")}"]
  scenarios.run(main, autostart: false, settings: settings, files: files, scene)
}

pub fn refused(message: Str) -> CommandResult {
  CommandResult { exit_code: 2, stderr: "calexplain: {message}\n" }
}

pub fn write_inputs(symbols: Str, images: Images) {
  write_file("old.bin", images.before)
  write_file("new.bin", images.after)
  write_file("symbols.csv", symbols)
}

pub fn report_of(symbols: Str, images: Images) -> Text {
  write_inputs(symbols, images)
  ran = run_command(compare_only)
  expect (ran.exit_code, ran.stderr) == (0, "")
  ran.stdout
}

test "the report is printed, or saved" with scenarios {
  with_tool(() => {
    expect run_command(compare_only) == CommandResult { stdout: expected_report }
    expect run_command("{compare_only} -o report.txt") == CommandResult {}
    expect read_file("report.txt") == expected_report
  })
}

test "a report that can't be written has its own exit code" with scenarios {
  with_tool(() => {
    expect run_command("{compare_only} -o missing/report.txt").exit_code == 3
  })
}

test "whatever fails, a saved report is whole" with scenarios {
  with_tool(() => check_all_or_nothing("{compare_only} -o report.txt"))
}

test "an option with a value can't be given twice, however it's spelled" with scenarios {
  (name, value, spellings) = each(
    ("--symbols", "symbols.csv", ["--symbols ", "--symbols=", "-s ", "-s"][..]),
    ("--out", "report.txt", ["--out ", "--out=", "-o ", "-o"][..]),
    ("--base", "0", ["--base ", "--base="][..]),
    ("--from", "tool@example.com", ["--from ", "--from="][..]),
  )
  (first, second) = (spellings[each(0..spellings.size)], spellings[each(0..spellings.size)])
  others = ["--symbols symbols.csv", "--out report.txt", "--from tool@example.com"].filter(
    option => not option.starts_with(name)
  )
  with_tool(() => {
    since = checkpoint()
    expect run_command("old.bin new.bin {first}{value} {others.join(" ")} {second}{value}")
      == refused("{name} was given twice (see --help)")
    expect read_file("report.txt") is none and since.outgoing_calls("MAIL").is_empty()
  })
}

test "a second table is refused, but a flag may be repeated" with scenarios {
  with_tool(() => {
    write_file("more.csv", "{header}\nboost_limit,0x6,u8,,2,,kPa,,cy@example.com\n")
    expect run_command("{compare_only} --symbols more.csv")
      == refused("--symbols was given twice (see --help)")
    expect run_command("{compare_only} --no-mail --no-tls --no-tls")
      == CommandResult { stdout: expected_report }
  })
}

test "inputs that don't go together are refused" with scenarios {
  with_tool(() => {
    expect run_command("{compare_only} --base 0x1") == refused(
      "idle_speed (0x00000000-0x00000001) doesn't fit in the before image (0x00000001-0x00000008)"
    )
    expect run_command("{compare_only} --base ten").exit_code == 2
    too_high = run_command("{compare_only} --base 0x100000000000000")
    expect too_high.exit_code == 2 and too_high.stderr.contains("should be a number below 2^56")
    for input in ["old.bin", "new.bin", "symbols.csv"] {
      expect run_command("{compare_only} -o ./{input}") == refused("--out would overwrite {input}")
    }

    write_file("new.bin", "")
    expect run_command(compare_only)
      == refused("idle_speed (0x00000000-0x00000001) doesn't fit in the after image (empty)")

    remove_file("new.bin")
    expect run_command(compare_only) == refused("\"new.bin\": no such file or folder")
  })
}

test "a symbol that the after image cuts short is refused" with scenarios {
  symbols = "{header}\nlimit,0x8002,u16,big,,,,,ann@example.com\n"
  with_tool(() => {
    write_inputs(symbols, images_of("unmapped: 0x6162  limit: 0x6364->0x63"))
    expect run_command("{compare_only} --base 0x8000") == refused(
      "limit (0x00008002-0x00008003) doesn't fit in the after image (0x00008000-0x00008002)"
    )
  })
}
