// Mail settings that the command refuses, and what it says of them.
import server/scenarios { run_command }
import /src/main { compare_and_mail, refused, with_tool }

test "mailing is refused without a sender's address" with scenarios {
  with_tool(() => {
    expect run_command("old.bin new.bin -s symbols.csv").stderr.contains("give --from")
    expect run_command("old.bin new.bin -s symbols.csv --from me").stderr.contains("e-mail address")
  })
}

test "a wrong SMTP is refused before any work, with advice that a user can follow" with scenarios {
  with_tool(() => {
    expect run_command("SMTP={each("nowhere", "relay.example")} {compare_and_mail}")
      == refused("SMTP must be HOST:PORT, or log to print each mail in place of sending it")
    expect run_command("SMTP=far.example:25 {compare_and_mail} --no-tls")
      == refused("can't use SMTP: without TLS, it has to be a HOST:PORT on this machine")
  })
}

test "a login for another host, or without TLS, is refused before any work" with scenarios {
  with_tool(() => {
    stray_login = run_command("SMTP_LOGIN=me:hunter2@other.example {compare_and_mail}")
    expect (stray_login.exit_code, stray_login.stdout) == (2, "")
    expect stray_login.stderr.contains("SMTP_LOGIN") and not stray_login.stderr.contains("hunter2")

    expect run_command("SMTP=localhost:25 SMTP_LOGIN=me:pw@localhost {compare_and_mail} --no-tls")
      == refused("SMTP_LOGIN can't be used with --no-tls")
  })
}

test "whatever the mail settings, nothing is said about code or about the password" with scenarios {
  relay = each("", "nowhere", "far.example:0", "far.example:25", "localhost:25", "log")
  login = each("", "SMTP_LOGIN=hunter2", "SMTP_LOGIN=me:hunter2@localhost")
  flag = each("", "--no-tls")
  with_tool(() => {
    ran = run_command("SMTP={relay} {login} {compare_and_mail} {flag}")
    for line in ran.stderr.lines().filter(line => line.starts_with("calexplain: ")) {
      // Only a name from the code has an underscore.
      expect not line.replace("SMTP_LOGIN", "").has('_')
    }

    expect not ran.stderr.contains("hunter2")
    if ran.exit_code == 2 { expect ran.stderr.contains("SMTP") and ran.stdout.is_empty() }
  })
}
