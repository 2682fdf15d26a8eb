// These tests run the real main on a simulated machine.
import server/scenarios {
  CommandResult, check_all_or_nothing, read_file, remove_file, run_command, write_file,
}

const symbols_csv = """
  name,address,type,order,factor,offset,units,axes,owner
  idle_speed,0,u16,big,0.25,0,rpm,,ann@example.com
  warmup,2,f16,little,,,,2,bo@example.com
  limit,7,i8,,,,Nm,,cy@example.com
  """

const old_image: [u8] = [0x0c, 0x80, 0x00, 0x3c, 0x00, 0x40, 0xaa, 0x7b]
const new_image: [u8] = [0x0d, 0x48, 0x00, 0x3c, 0x80, 0x41, 0xbb, 0x7b]

const expected_report = """
  Calibration changes
    before  old.bin  8 bytes
    after   new.bin  8 bytes
  2 symbols and 1 unmapped region changed.

  == ann@example.com: 1 changed symbol ==

  idle_speed: scalar, u16 big-endian, at 0x00000000-0x00000001
    800 -> 850 rpm

  == bo@example.com: 1 changed symbol ==

  warmup: curve, f16 little-endian, at 0x00000002-0x00000005
    1 of 2 points changed
    point  before  after
      [1]       2   2.75

  == Unmapped: 1 changed byte that no symbol describes ==

  0x00000006: 1 byte
    aa -> bb

  """

const compare_only = "old.bin new.bin -s symbols.csv"

fn with_tool(scene: fn()) {
  files: [(Str, [u8])] = [
    ("old.bin", old_image),
    ("new.bin", new_image),
    ("symbols.csv", symbols_csv.bytes),
  ]
  scenarios.run(main, autostart: false, files: files, scene)
}

fn refused(message: Str) -> CommandResult {
  CommandResult { exit_code: 2, stderr: "calexplain: {message}\n" }
}

test "the report is printed, or saved" with scenarios {
  with_tool(() => {
    expect run_command(compare_only) == CommandResult { stdout: expected_report }
    expect run_command("{compare_only} -o report.txt") == CommandResult {}
    expect read_file("report.txt") == expected_report
  })
}

test "an overlap is refused before the images are even read" with scenarios {
  with_tool(() => {
    write_file("symbols.csv", "{symbols_csv}\nstray,5,u8,,,,,,ann@example.com")
    remove_file("old.bin")
    expect run_command(compare_only)
      == refused("symbols.csv: warmup (0x00000002-0x00000005) overlaps stray (0x00000005)")
  })
}

test "inputs that don't go together are refused" with scenarios {
  with_tool(() => {
    expect run_command("{compare_only} --base 0x1") == refused(
      "idle_speed (0x00000000-0x00000001) doesn't fit in the before image (0x00000001-0x00000008)"
    )
    expect run_command("{compare_only} --base ten").exit_code == 2
    expect run_command("{compare_only} -o ./new.bin") == refused("--out would overwrite new.bin")

    write_file("new.bin", "")
    expect run_command(compare_only)
      == refused("idle_speed (0x00000000-0x00000001) doesn't fit in the after image (empty)")

    remove_file("new.bin")
    expect run_command(compare_only) == refused("\"new.bin\": no such file or folder")
  })
}

test "a report that can't be written has its own exit code" with scenarios {
  with_tool(() => {
    expect run_command("{compare_only} -o missing/report.txt").exit_code == 3
  })
}

test "whatever fails, a saved report is whole" with scenarios {
  with_tool(() => check_all_or_nothing("{compare_only} -o report.txt"))
}
