// These tests run the real main on a simulated machine.
import server/scenarios {
  CommandResult, PeerResponse, check_all_or_nothing, checkpoint, mail_relay_address, set_peer,
  read_file, remove_file, run_command, write_file,
}
import decoding/sample_images { images_of }
import symbols/sample_table { header }

pub const symbols_csv = """
  {header}
  idle_speed,0,u16,big,0.25,0,rpm,,ann@example.com
  warmup,2,f16,little,,,,2,bo@example.com
  limit,7,i8,,,,Nm,,cy@example.com
  """

const revisions = images_of("""
  idle_speed: 0x0c80->0x0d48
  warmup:     0x003c 0x0040->0x8041
  unmapped:   0xaa->0xbb
  limit:      123
  """)

const expected_report = """
  Calibration changes
    before  old.bin  8 bytes
    after   new.bin  8 bytes
  2 symbols and 1 unmapped region changed.

  == ann@example.com: 1 changed symbol ==

  idle_speed: scalar, u16 big-endian, at 0x00000000-0x00000001
    800 -> 850 rpm

  == bo@example.com: 1 changed symbol ==

  warmup: curve, f16 little-endian, at 0x00000002-0x00000005
    1 of 2 points changed
    point  before  after
      [1]       2   2.75

  == Unmapped: 1 changed byte that no symbol describes ==

  0x00000006: 1 byte
    aa -> bb

  """

pub const compare_only = "old.bin new.bin -s symbols.csv --no-mail"
pub const compare_and_mail = "old.bin new.bin -s symbols.csv --from tool@example.com"

pub fn with_tool(scene: fn()) {
  files: [(Str, [u8])] = [
    ("old.bin", revisions.before),
    ("new.bin", revisions.after),
    ("symbols.csv", symbols_csv.bytes),
  ]
  settings: [Str] = ["SMTP={mail_relay_address("relay")}"]
  scenarios.run(main, autostart: false, settings: settings, files: files, scene)
}

pub fn refused(message: Str) -> CommandResult {
  CommandResult { exit_code: 2, stderr: "calexplain: {message}\n" }
}

test "the report is printed, or saved" with scenarios {
  with_tool(() => {
    expect run_command(compare_only) == CommandResult { stdout: expected_report }
    expect run_command("{compare_only} -o report.txt") == CommandResult {}
    expect read_file("report.txt") == expected_report
  })
}

fn write_inputs(symbols: Str, images: Images) {
  write_file("old.bin", images.before)
  write_file("new.bin", images.after)
  write_file("symbols.csv", symbols)
}

pub fn report_of(symbols: Str, images: Images) -> Text {
  write_inputs(symbols, images)
  ran = run_command(compare_only)
  expect (ran.exit_code, ran.stderr) == (0, "")
  ran.stdout
}

test "an option with a value can't be given twice, however it's spelled" with scenarios {
  (name, value, spellings) = each(
    ("--symbols", "symbols.csv", ["--symbols ", "--symbols=", "-s ", "-s"][..]),
    ("--out", "report.txt", ["--out ", "--out=", "-o ", "-o"][..]),
    ("--base", "0", ["--base ", "--base="][..]),
    ("--from", "tool@example.com", ["--from ", "--from="][..]),
  )
  (first, second) = (spellings[each(0..spellings.size)], spellings[each(0..spellings.size)])
  others = ["--symbols symbols.csv", "--out report.txt", "--from tool@example.com"].filter(
    option => not option.starts_with(name)
  )
  with_tool(() => {
    since = checkpoint()
    expect run_command("old.bin new.bin {first}{value} {others.join(" ")} {second}{value}")
      == refused("{name} was given twice (see --help)")
    expect read_file("report.txt") is none and since.outgoing_calls("MAIL").is_empty()
  })
}

test "a second table is refused, but a flag may be repeated" with scenarios {
  with_tool(() => {
    write_file("more.csv", "{header}\nboost_limit,0x6,u8,,2,,kPa,,cy@example.com\n")
    expect run_command("{compare_only} --symbols more.csv")
      == refused("--symbols was given twice (see --help)")
    expect run_command("{compare_only} --no-mail --no-tls --no-tls")
      == CommandResult { stdout: expected_report }
  })
}

test "inputs that don't go together are refused" with scenarios {
  with_tool(() => {
    expect run_command("{compare_only} --base 0x1") == refused(
      "idle_speed (0x00000000-0x00000001) doesn't fit in the before image (0x00000001-0x00000008)"
    )
    expect run_command("{compare_only} --base ten").exit_code == 2
    too_high = run_command("{compare_only} --base 0x100000000000000")
    expect too_high.exit_code == 2 and too_high.stderr.contains("should be a number below 2^56")
    for input in ["old.bin", "new.bin", "symbols.csv"] {
      expect run_command("{compare_only} -o ./{input}") == refused("--out would overwrite {input}")
    }

    write_file("new.bin", "")
    expect run_command(compare_only)
      == refused("idle_speed (0x00000000-0x00000001) doesn't fit in the after image (empty)")

    remove_file("new.bin")
    expect run_command(compare_only) == refused("\"new.bin\": no such file or folder")
  })
}

test "a report that can't be written has its own exit code" with scenarios {
  with_tool(() => {
    expect run_command("{compare_only} -o missing/report.txt").exit_code == 3
  })
}

test "whatever fails, a saved report is whole" with scenarios {
  with_tool(() => check_all_or_nothing("{compare_only} -o report.txt"))
}

test "each owner of a changed symbol gets one mail, about their own" with scenarios {
  with_tool(() => {
    since = checkpoint()
    expect run_command(compare_and_mail) == CommandResult {
      stdout: expected_report,
      stderr: "calexplain: mailed ann@example.com\ncalexplain: mailed bo@example.com\n",
    }

    expect since.outgoing_calls("MAIL").size == 2
    [to_ann] = since.outgoing_calls("MAIL ann@example.com") else panic("Ann gets one mail")
    [to_bo] = since.outgoing_calls("MAIL bo@example.com") else panic("Bo gets one mail")
    expect to_ann.contains("800 -> 850 rpm") and not to_ann.contains("warmup")
    expect to_bo.contains("warmup") and not to_bo.contains("idle_speed")
    expect to_ann.contains("0x00000006: 1 byte") and to_bo.contains("0x00000006: 1 byte")
  })
}

test "when a breakpoint moves, each owner who uses it is mailed once, or is named as missed"
    with scenarios {
  symbols = """
    {header},row_axis,column_axis
    speed,0,u8,,,,,2,ann@example.com,,
    spark,2,u8,,,,,2x2,bo@example.com,speed,speed
    limit,6,u8,,,,,2,bo@example.com,speed,
    other,8,u8,,,,,2,cy@example.com,,
    """
  images = images_of("speed: 97 98->66  spark: 99 100 101 102  limit: 103 104  other: 105 106")
  with_tool(() => {
    write_inputs(symbols, images)
    since = checkpoint()
    ran = run_command(compare_and_mail)
    expect (ran.exit_code, ran.stderr)
      == (0, "calexplain: mailed ann@example.com\ncalexplain: mailed bo@example.com\n")
    expect since.outgoing_calls("MAIL").size == 2
    [to_ann] = since.outgoing_calls("MAIL ann@example.com") else panic("Ann gets one mail")
    [to_bo] = since.outgoing_calls("MAIL bo@example.com") else panic("Bo gets one mail")
    expect to_ann.contains("speed: curve") and not to_ann.contains("spark")
    expect to_bo.contains("spark: 2x2 map") and to_bo.contains("limit: curve")
    expect not to_bo.contains("speed: curve")

    set_peer("relay", :down)
    missed = run_command(compare_and_mail)
    expect missed.exit_code == 1 and missed.stderr.contains("bo@example.com wasn't mailed")
  })
}

test "images of different sizes are warned of in the report, in the mail and on standard error"
    with scenarios {
  warning = "The images differ in size, so check that both start at 0x00008000.\n"
  start = """
    Calibration changes
      before  old.bin  3 bytes
      after   new.bin  5 bytes
    1 symbol and 1 unmapped region changed.
    {warning}
    == ann@example.com: 1 changed symbol ==

    idle_speed: scalar, u8, at 0x00008000
      800 -> 850 rpm

    == Unmapped: 2 changed bytes that no symbol describes ==

    0x00008003-0x00008004: 2 bytes

    """
  stdout = "{start}  (past the end) -> 63 64\n"
  symbols = "{header}\nidle_speed,0x8000,u8,,10,,rpm,,ann@example.com\n"
  with_tool(() => {
    write_inputs(symbols, images_of("idle_speed: 80->85  unmapped: 0x6162 ->0x6364"))
    expect run_command("{compare_only} --base 0x8000")
      == CommandResult { stdout, stderr: "calexplain: {warning}" }

    since = checkpoint()
    expect run_command("{compare_and_mail} --base 32768") == CommandResult {
      stdout,
      stderr: "calexplain: {warning}calexplain: mailed ann@example.com\n",
    }

    [to_ann] = since.outgoing_calls("MAIL ann@example.com") else panic("Ann gets one mail")
    expect to_ann.contains(start)
  })
}

test "after a rebuild, the report has every unmapped byte and a mail only counts them"
    with scenarios {
  images = images_of("idle: 80->85  unmapped: " + "0x61->0x62 ".repeat(1001))
  with_tool(() => {
    write_inputs("{header}\nidle,0x0,u8,,10,,rpm,,ann@example.com\n", images)
    start = """
      Calibration changes
        before  old.bin  1,002 bytes
        after   new.bin  1,002 bytes
      1 symbol and 1 unmapped region changed.

      == ann@example.com: 1 changed symbol ==

      idle: scalar, u8, at 0x00000000
        800 -> 850 rpm

      == Unmapped: 1,001 changed bytes that no symbol describes ==


      """
    bytes = "  61 61 61 61 61 61 61 61 -> 62 62 62 62 62 62 62 62\n".repeat(125) + "  61 -> 62\n"
    whole_report = "{start}0x00000001-0x000003e9: 1,001 bytes\n{bytes}"
    expect run_command(compare_only) == CommandResult { stdout: whole_report }

    since = checkpoint()
    expect run_command(compare_and_mail)
      == CommandResult { stdout: whole_report, stderr: "calexplain: mailed ann@example.com\n" }
    [to_ann] = since.outgoing_calls("MAIL ann@example.com") else panic("Ann gets one mail")
    line = "Too many to mail: 1 region within 0x00000001-0x000003e9. The report lists them all.\n"
    expect to_ann.contains(start + line)
  })
}

test "nobody is mailed without a written report and a changed symbol" with scenarios {
  with_tool(() => {
    since = checkpoint()
    expect run_command("{compare_and_mail} --no-mail") == CommandResult { stdout: expected_report }
    expect run_command("{compare_and_mail} -o missing/report.txt").exit_code == 3

    write_file("new.bin", revisions.before + [0])
    only_unmapped = run_command(compare_and_mail)
    expect only_unmapped.exit_code == 0 and only_unmapped.stdout.contains("0x00000008: 1 byte")
    expect only_unmapped.stderr.lines() == [
      "calexplain: The images differ in size, so check that both start at 0x00000000.",
      "calexplain: no symbol changed, so nobody was mailed",
    ]
    expect since.outgoing_calls("MAIL").is_empty()
  })
}

test "a mail that's only printed isn't said to be sent" with scenarios {
  with_tool(() => {
    since = checkpoint()
    ran = run_command("SMTP=log {compare_and_mail}{each("", " --no-tls")}")
    missed = "wasn't mailed: SMTP is log, so the mail was only printed"
    expect (ran.exit_code, ran.stdout) == (1, expected_report)
    expect ran.stderr.lines().filter(line => line.starts_with("calexplain: "))
      == ["calexplain: ann@example.com {missed}", "calexplain: bo@example.com {missed}"]
    expect ran.stderr.contains("800 -> 850 rpm") and ran.stderr.contains("warmup")
    expect since.outgoing_calls("MAIL").is_empty()
  })
}

test "wrong mail settings are refused before any work" with scenarios {
  with_tool(() => {
    expect run_command("old.bin new.bin -s symbols.csv").stderr.contains("give --from")
    expect run_command("old.bin new.bin -s symbols.csv --from me").stderr.contains("e-mail address")

    no_relay = run_command("SMTP=nowhere {compare_and_mail}")
    expect (no_relay.exit_code, no_relay.stdout) == (2, "")
    expect no_relay.stderr.contains("SMTP must be HOST:PORT")

    expect run_command("SMTP=far.example:25 {compare_and_mail} --no-tls")
      == refused("can't use SMTP: without TLS, it has to be a HOST:PORT on this machine")

    stray_login = run_command("SMTP_LOGIN=me:hunter2@other.example {compare_and_mail}")
    expect (stray_login.exit_code, stray_login.stdout) == (2, "")
    expect stray_login.stderr.contains("SMTP_LOGIN") and not stray_login.stderr.contains("hunter2")
  })
}

test "a wrong mail setting is refused with advice that a user can follow" with scenarios {
  with_tool(() => {
    expect run_command("SMTP=relay.example {compare_and_mail}")
      == refused("SMTP must be HOST:PORT, or log to print each mail in place of sending it")
    expect run_command("SMTP=localhost:25 SMTP_LOGIN=me:pw@localhost {compare_and_mail} --no-tls")
      == refused("SMTP_LOGIN can't be used with --no-tls")
  })
}

test "whatever the mail settings, nothing is said about code or about the password" with scenarios {
  relay = each("", "nowhere", "far.example:0", "far.example:25", "localhost:25", "log")
  login = each("", "SMTP_LOGIN=hunter2", "SMTP_LOGIN=me:hunter2@localhost")
  flag = each("", "--no-tls")
  with_tool(() => {
    ran = run_command("SMTP={relay} {login} {compare_and_mail} {flag}")
    for line in ran.stderr.lines().filter(line => line.starts_with("calexplain: ")) {
      // Only a name from the code has an underscore.
      expect not line.replace("SMTP_LOGIN", "").has('_')
    }

    expect not ran.stderr.contains("hunter2")
    if ran.exit_code == 2 { expect ran.stderr.contains("SMTP") and ran.stdout.is_empty() }
  })
}

test "the report survives a relay that's down, and each owner who was missed is named"
    with scenarios {
  with_tool(() => {
    set_peer("relay", :down)
    missed = "wasn't mailed: can't connect to the relay: connection refused"
    expect run_command(compare_and_mail) == CommandResult {
      exit_code: 1,
      stdout: expected_report,
      stderr: "calexplain: ann@example.com {missed}\ncalexplain: bo@example.com {missed}\n",
    }
  })
}

test "whatever fails, nobody is mailed twice, and what's said of each mail is true" with scenarios {
  response: PeerResponse = each(:ok, :drop, :stall, :slow(1m), :status(451), :status(550))
  with_tool(() => {
    since = checkpoint()
    set_peer("relay", response, optional: true)
    ran = simulate(() => run_command("{compare_and_mail} -o report.txt"))
    for owner in ["ann@example.com", "bo@example.com"] {
      received = since.outgoing_calls("MAIL {owner}").size
      expect received <= 1
      if ran.stderr.contains("mailed {owner}\n") { expect received == 1 }
      if ran.exit_code == 0 { expect received == 1 }
      if received == 1 { expect read_file("report.txt") == expected_report }
      if ran.exit_code == 1 { expect ran.stderr.contains(owner) }
    }
  })
}
