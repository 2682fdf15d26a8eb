// The command line, and the files that it names.
import cli
import io
import smtp
import system
import comparing/comparison { Comparison }
import decoding/file_format
import decoding/images { Images }
import decoding/span
import layout/report { ImageNames }
import mailing/delivery { Delivery, Mailer }
import symbols/symbol_table { SymbolTable }
import symbols/table_file

// Explains what changed between two calibration images, and mails each owner their changes.
// Set SMTP to the relay's HOST:PORT, and SMTP_LOGIN to USER:PASSWORD@HOST if it needs a login.
data Options {
  before: cli.File,
  after: cli.File,
  symbols: cli.File,        // the symbol table, in CSV
  base: AddressText = "0",  // the address of each image's first byte
  out: cli.File?,           // write the report here, and not to standard output
  sender: SenderText?,      // the e-mail address that the mail comes from
  no_tls: Bool,             // use a relay on this machine that has no TLS
  no_mail: Bool,            // only write the report
} where no_mail or sender is not none, "give --from to mail the owners, or else --no-mail"

Options is cli.Cli {
  before as "BEFORE",
  after as "AFTER",
  symbols as "-s --symbols TABLE",
  base as "--base ADDRESS",
  out as "-o --out REPORT",
  sender as "--from EMAIL"
}

type AddressText = Text
  where span.parse_address(it) is not none,
    "should be a number below 2^56, in decimal or in hex after 0x"

type SenderText = Text where smtp.Address.parse(it) is not none, "should be an e-mail address"

// The ways that a run can stop early. Each holds the message for the user.
type Failure = refused(Text) | report_not_written(Text)

fn main() -> u8 {
  // The exit code says whether every owner was mailed.
  claim every run(_) returned outcomes {
    result == if outcomes.any(delivery => delivery.outcome is not :sent) { 1 } else { 0 }
  }

  claim if run failed _ { result >= 2 }

  // All that's proved of a run holds for the whole command, since it's one run with these options.
  claim run.calls.size == if cli.read returned _ { 1 } else { 0 }
  claim before run(given) {
    last cli.read<Options> returned parsed and identical(given, parsed)
  }

  claim never uses network except [run]

  options = cli.read<Options>("calexplain", reject_repeats: true) catch e { return cli.report(e) }
  deliveries = run(options) catch failure {
    return match failure {
      :refused(message) => complain(2, message)
      :report_not_written(message) => complain(3, message)
    }
  }

  if deliveries.all(delivery => delivery.outcome is :sent) { 0 } else { 1 }
}

fn log(message: Str) { Log.line("calexplain: {system.unquoted_line(message)}") }

fn complain(exit_code: u8, message: Str) -> u8 {
  log(message)
  exit_code
}

fn log_delivery(delivery: Delivery) {
  owner = delivery.owner.as_str()
  match delivery.outcome {
    :sent => log("mailed {owner}")
    :not_sent(reason) => log("{owner} wasn't mailed: {reason}")
    :unconfirmed(reason) => log("{owner} may not have been mailed: {reason}")
  }
}

fn run(options: Options) -> List<Delivery> {
  claim if options.no_mail { Mailer.mail_owners never called }
  claim before Mailer.mail_owners(_, _, _, _) { write_report returned _ }
  claim never uses network except [Mailer.mail_owners]

  // What's written is the whole report, and the mails are about the same comparison.
  claim before write_report(_, text) {
    shown = ImageNames { before: options.before.text(), after: options.after.text() }
    last compare_files returned found and text == report.full_report(found, shown)
  }

  claim before Mailer.mail_owners(_, mailed, _, _) {
    last compare_files returned found and identical(mailed, found)
  }

  // No report on images of different sizes lacks the warning, and standard error has had it first.
  claim before write_report(_, text) {
    last compare_files returned found and report.warns_if_sizes_differ(text, found.images)
  }

  claim before write_report(_, _) {
    last compare_files returned found
      and (found.images.before.size == found.images.after.size
        or any log(message) returned _ { report.warns_if_sizes_differ(message, found.images) })
  }

  // The owners are mailed in one pass, whose outcomes are passed on.
  claim Mailer.mail_owners.calls.size <= 1
  claim succeeds == write_report returned _
  claim if succeeds { log_delivery.calls.size == result.size }
  claim if succeeds and not options.no_mail {
    last Mailer.mail_owners returned outcomes and result == outcomes
  }

  refuse_to_overwrite_inputs(options)
  chosen_mailer = if options.no_mail { none } else { some(set_up_mail(options)) }
  compared = compare_files(options)
  names = ImageNames { before: options.before.text(), after: options.after.text() }
  if report.size_warning(compared.images) is some(warning) { log(warning) }
  write_report(options.out?.path(), report.full_report(compared, names))

  mailer = chosen_mailer else return []
  if compared.changed.is_empty() { log("no symbol changed, so nobody was mailed") }
  mailer.mail_owners(compared, names, log_delivery)
}

fn set_up_mail(options: Options) -> Mailer {
  sender_text = options.sender else panic("the options need --from or --no-mail")
  sender = smtp.Address.parse(sender_text) else panic("the option's type checked it")
  Mailer.from_settings(sender, uses_tls: not options.no_tls) catch e {
    fail Failure.refused(e.message)
  }
}

fn refuse_to_overwrite_inputs(options: Options) {
  out = options.out else return
  for input in [options.before, options.after, options.symbols] {
    is_same = io.is_same_file(out.path(), input.path()) catch e { fail Failure.refused("{e}") }
    if is_same { fail Failure.refused("--out would overwrite {input.text()}") }
  }
}

fn compare_files(options: Options) -> Comparison {
  symbol_table = read_table(options.symbols)
  base = span.parse_address(options.base) else panic("the option's type checked it")
  images = Images { base, before: read_image(options.before), after: read_image(options.after) }
  comparison.compare(symbol_table, images) catch e { fail Failure.refused("{e}") }
}

fn read_table(file: cli.File) -> SymbolTable {
  text = io.read_text(file.path()) catch e { fail Failure.refused("{e}") }
  table_file.parse(text) catch e { fail Failure.refused("{file.text()}: {e}") }
}

fn read_image(file: cli.File) -> List<u8> {
  contents = io.read(file.path()) catch e { fail Failure.refused("{e}") }
  if file_format.format_of(contents) is some(format) {
    advice = "Convert it first, as objcopy -O binary does"
    fail Failure.refused("{file.text()} is {format.title}, and not raw bytes. {advice}")
  }

  contents
}

fn write_report(out: Path?, text: Str) {
  claim if succeeds { io.save_or_print returned _ }

  io.save_or_print(out, add => add(text)) catch e {
    fail Failure.report_not_written("the report wasn't written: {e}")
  }
}
