// The command line, and the files that it names.
import cli
import io
import system
import comparing/comparison { Comparison }
import decoding/images { Images }
import decoding/span
import layout/report { ImageNames }
import symbols/symbol_table { SymbolTable }
import symbols/table_file

// Explains what changed between two calibration images.
data Options {
  before: cli.File,
  after: cli.File,
  symbols: cli.File,        // the symbol table, in CSV
  base: AddressText = "0",  // the address of each image's first byte
  out: cli.File?,           // write the report here, and not to standard output
}

Options is cli.Cli {
  before as "BEFORE",
  after as "AFTER",
  symbols as "-s --symbols TABLE",
  base as "--base ADDRESS",
  out as "-o --out REPORT"
}

type AddressText = Text
  where span.parse_address(it) is not none,
    "should be a number below 2^56, in decimal or in hex after 0x"

// The ways that a run can stop early. Each holds the message for the user.
type Failure = refused(Text) | report_not_written(Text)

fn main() -> u8 {
  options = cli.read<Options>("calexplain") catch e { return cli.report(e) }
  run(options) catch failure {
    return match failure {
      :refused(message) => complain(2, message)
      :report_not_written(message) => complain(3, message)
    }
  }

  0
}

fn complain(exit_code: u8, message: Str) -> u8 {
  io.report(exit_code, "calexplain: {system.unquoted_line(message)}")
}

fn run(options: Options) {
  refuse_to_overwrite_inputs(options)
  compared = compare_files(options)
  names = ImageNames { before: options.before.text(), after: options.after.text() }
  write_report(options.out?.path(), report.full_report(compared, names))
}

fn refuse_to_overwrite_inputs(options: Options) {
  out = options.out else return
  for input in [options.before, options.after, options.symbols] {
    is_same = io.is_same_file(out.path(), input.path()) catch e { fail Failure.refused("{e}") }
    if is_same { fail Failure.refused("--out would overwrite {input.text()}") }
  }
}

fn compare_files(options: Options) -> Comparison {
  symbol_table = read_table(options.symbols)
  base = span.parse_address(options.base) else panic("the option's type checked it")
  images = Images { base, before: read_image(options.before), after: read_image(options.after) }
  comparison.compare(symbol_table, images) catch e { fail Failure.refused("{e}") }
}

fn read_table(file: cli.File) -> SymbolTable {
  text = io.read_text(file.path()) catch e { fail Failure.refused("{e}") }
  table_file.parse(text) catch e { fail Failure.refused("{file.text()}: {e}") }
}

fn read_image(file: cli.File) -> List<u8> {
  io.read(file.path()) catch e { fail Failure.refused("{e}") }
}

fn write_report(out: Path?, text: Str) {
  io.save_or_print(out, add => add(text)) catch e {
    fail Failure.report_not_written("the report wasn't written: {e}")
  }
}
