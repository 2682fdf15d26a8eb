// Who is mailed, what they get, and what's said when the relay fails.
import server/scenarios {
  CommandResult, PeerResponse, checkpoint, read_file, run_command, set_peer, write_file,
}
import decoding/sample_images { images_of }
import symbols/sample_table { header }
import /src/main {
  compare_and_mail, compare_only, expected_report, revisions, with_tool, write_inputs,
}

test "each owner of a changed symbol gets one mail, about their own" with scenarios {
  with_tool(() => {
    since = checkpoint()
    expect run_command(compare_and_mail) == CommandResult {
      stdout: expected_report,
      stderr: "calexplain: mailed ann@example.com\ncalexplain: mailed bo@example.com\n",
    }

    expect since.outgoing_calls("MAIL").size == 2
    [to_ann] = since.outgoing_calls("MAIL ann@example.com") else panic("Ann gets one mail")
    [to_bo] = since.outgoing_calls("MAIL bo@example.com") else panic("Bo gets one mail")
    expect to_ann.contains("800 -> 850 rpm") and not to_ann.contains("warmup")
    expect to_bo.contains("warmup") and not to_bo.contains("idle_speed")
    expect to_ann.contains("0x00000006: 1 byte") and to_bo.contains("0x00000006: 1 byte")
  })
}

test "when a breakpoint moves, each owner who uses it is mailed once, or is named as missed"
    with scenarios {
  symbols = """
    {header},row_axis,column_axis
    speed,0,u8,,,,,2,ann@example.com,,
    spark,2,u8,,,,,2x2,bo@example.com,speed,speed
    limit,6,u8,,,,,2,bo@example.com,speed,
    other,8,u8,,,,,2,cy@example.com,,
    """
  images = images_of("speed: 97 98->66  spark: 99 100 101 102  limit: 103 104  other: 105 106")
  with_tool(() => {
    write_inputs(symbols, images)
    since = checkpoint()
    ran = run_command(compare_and_mail)
    expect (ran.exit_code, ran.stderr)
      == (0, "calexplain: mailed ann@example.com\ncalexplain: mailed bo@example.com\n")
    expect since.outgoing_calls("MAIL").size == 2
    [to_ann] = since.outgoing_calls("MAIL ann@example.com") else panic("Ann gets one mail")
    [to_bo] = since.outgoing_calls("MAIL bo@example.com") else panic("Bo gets one mail")
    expect to_ann.contains("speed: curve") and not to_ann.contains("spark")
    expect to_bo.contains("spark: 2x2 map") and to_bo.contains("limit: curve")
    expect not to_bo.contains("speed: curve")

    set_peer("relay", :down)
    missed = run_command(compare_and_mail)
    expect missed.exit_code == 1 and missed.stderr.contains("bo@example.com wasn't mailed")
  })
}

test "images of different sizes are warned of in the report, in the mail and on standard error"
    with scenarios {
  warning = "The images differ in size, so check that both start at 0x00008000.\n"
  start = """
    Calibration changes
      before  old.bin  3 bytes
      after   new.bin  5 bytes
    1 symbol and 1 unmapped region changed.
    {warning}
    == ann@example.com: 1 changed symbol ==

    idle_speed: scalar, u8, at 0x00008000
      800 -> 850 rpm

    == Unmapped: 2 changed bytes that no symbol describes ==

    0x00008003-0x00008004: 2 bytes

    """
  stdout = "{start}  (past the end) -> 63 64\n"
  symbols = "{header}\nidle_speed,0x8000,u8,,10,,rpm,,ann@example.com\n"
  with_tool(() => {
    write_inputs(symbols, images_of("idle_speed: 80->85  unmapped: 0x6162 ->0x6364"))
    expect run_command("{compare_only} --base 0x8000")
      == CommandResult { stdout, stderr: "calexplain: {warning}" }

    since = checkpoint()
    expect run_command("{compare_and_mail} --base 32768") == CommandResult {
      stdout,
      stderr: "calexplain: {warning}calexplain: mailed ann@example.com\n",
    }

    [to_ann] = since.outgoing_calls("MAIL ann@example.com") else panic("Ann gets one mail")
    expect to_ann.contains(start)
  })
}

test "after a rebuild, the report has every unmapped byte and a mail only counts them"
    with scenarios {
  images = images_of("idle: 80->85  unmapped: " + "0x61->0x62 ".repeat(1001))
  with_tool(() => {
    write_inputs("{header}\nidle,0x0,u8,,10,,rpm,,ann@example.com\n", images)
    start = """
      Calibration changes
        before  old.bin  1,002 bytes
        after   new.bin  1,002 bytes
      1 symbol and 1 unmapped region changed.

      == ann@example.com: 1 changed symbol ==

      idle: scalar, u8, at 0x00000000
        800 -> 850 rpm

      == Unmapped: 1,001 changed bytes that no symbol describes ==


      """
    bytes = "  61 61 61 61 61 61 61 61 -> 62 62 62 62 62 62 62 62\n".repeat(125) + "  61 -> 62\n"
    whole_report = "{start}0x00000001-0x000003e9: 1,001 bytes\n{bytes}"
    expect run_command(compare_only) == CommandResult { stdout: whole_report }

    since = checkpoint()
    expect run_command(compare_and_mail)
      == CommandResult { stdout: whole_report, stderr: "calexplain: mailed ann@example.com\n" }
    [to_ann] = since.outgoing_calls("MAIL ann@example.com") else panic("Ann gets one mail")
    line = "Too many to mail: 1 region within 0x00000001-0x000003e9. The report lists them all.\n"
    expect to_ann.contains(start + line)
  })
}

test "nobody is mailed without a written report and a changed symbol" with scenarios {
  with_tool(() => {
    since = checkpoint()
    expect run_command("{compare_and_mail} --no-mail") == CommandResult { stdout: expected_report }
    expect run_command("{compare_and_mail} -o missing/report.txt").exit_code == 3

    write_file("new.bin", revisions.before + [0])
    only_unmapped = run_command(compare_and_mail)
    expect only_unmapped.exit_code == 0 and only_unmapped.stdout.contains("0x00000008: 1 byte")
    expect only_unmapped.stderr.lines() == [
      "calexplain: The images differ in size, so check that both start at 0x00000000.",
      "calexplain: no symbol changed, so nobody was mailed",
    ]
    expect since.outgoing_calls("MAIL").is_empty()
  })
}

test "a mail that's only printed isn't said to be sent" with scenarios {
  with_tool(() => {
    since = checkpoint()
    ran = run_command("SMTP=log {compare_and_mail}{each("", " --no-tls")}")
    missed = "wasn't mailed: SMTP is log, so the mail was only printed"
    expect (ran.exit_code, ran.stdout) == (1, expected_report)
    expect ran.stderr.lines().filter(line => line.starts_with("calexplain: "))
      == ["calexplain: ann@example.com {missed}", "calexplain: bo@example.com {missed}"]
    expect ran.stderr.contains("800 -> 850 rpm") and ran.stderr.contains("warmup")
    expect since.outgoing_calls("MAIL").is_empty()
  })
}

test "the report survives a relay that's down, and each owner who was missed is named"
    with scenarios {
  with_tool(() => {
    set_peer("relay", :down)
    missed = "wasn't mailed: can't connect to the relay: connection refused"
    expect run_command(compare_and_mail) == CommandResult {
      exit_code: 1,
      stdout: expected_report,
      stderr: "calexplain: ann@example.com {missed}\ncalexplain: bo@example.com {missed}\n",
    }
  })
}

test "whatever fails, nobody is mailed twice, and what's said of each mail is true" with scenarios {
  response: PeerResponse = each(:ok, :drop, :stall, :slow(1m), :status(451), :status(550))
  with_tool(() => {
    since = checkpoint()
    set_peer("relay", response, optional: true)
    ran = simulate(() => run_command("{compare_and_mail} -o report.txt"))
    for owner in ["ann@example.com", "bo@example.com"] {
      received = since.outgoing_calls("MAIL {owner}").size
      expect received <= 1
      if ran.stderr.contains("mailed {owner}\n") { expect received == 1 }
      if ran.exit_code == 0 { expect received == 1 }
      if received == 1 { expect read_file("report.txt") == expected_report }
      if ran.exit_code == 1 { expect ran.stderr.contains(owner) }
    }
  })
}
