#!/usr/bin/env python3
"""Has the built program mail a real SMTP server on this machine, and reads what arrives."""
import os
import subprocess

from inputs import write_inputs
from relay import Relay

relay = Relay()


def run(*flags):
    relay.forget()
    arguments = ["old.bin", "new.bin", "-s", "symbols.csv", "--from", "tool@example.com", *flags]
    return subprocess.run(
        [os.environ["PROGRAM"], *arguments],
        env={"SMTP": relay.address},
        capture_output=True, encoding="utf-8", timeout=30,
    )


write_inputs(
    [1, 1, 0x01, 0xFF, 0xAA],
    [2, 2, 0x02, 0x00, 0xBB],
    ["a,0,u8,,,,,,gone@example.com", "b,1,u8,,,,,,flaky@example.com", "<limit>,2,u16,big,0.1,0,°C,,ann@example.com"],
)

# Trouble with one owner's mail doesn't keep the others from theirs.
ran = run("--no-tls")
assert ran.returncode == 1 and ran.stderr.splitlines() == [
    "calexplain: gone@example.com wasn't mailed: the relay answered 550 5.1.1 no such user",
    "calexplain: flaky@example.com may not have been mailed: it stopped at the end of data step",
    "calexplain: mailed ann@example.com",
], ran
assert relay.recipients == [["ann@example.com"]], relay.recipients
[mail] = relay.mails
assert "51.1 -> 51.2 °C" in mail.get_body(["plain"]).get_content()
assert "&lt;limit&gt;" in mail.get_body(["html"]).get_content()
assert all("0x00000004: 1 byte" in mail.get_body([kind]).get_content() for kind in ["plain", "html"])
assert {file.get_filename(): file.get_content() for file in mail.iter_attachments()} == {
    "before-hex.txt": "# <limit>\n0x00000002  01 ff\n# (unmapped)\n0x00000004  aa\n",
    "after-hex.txt": "# <limit>\n0x00000002  02 00\n# (unmapped)\n0x00000004  bb\n",
}

# Nothing is sent in the clear unless that was asked for.
ran = run()
assert ran.returncode == 1 and not relay.mails and ran.stderr.count("TLS") == 3, ran

# A relay that turns us away is only tried once.
relay.greeting = "554 go away"
ran = run("--no-tls")
assert ran.returncode == 1 and ran.stderr.count("wasn't mailed") == 3, ran
assert relay.connections == 1, relay.connections

# Rebuilt code changes bytes all over an image, and the owner still gets their mail.
relay.greeting = "220 ready"
rebuilt = (b"\7" + b"\0\1" * 232_525).ljust(2 << 20, b"\0")
write_inputs(bytes(2 << 20), rebuilt, ["idle,0,u8,,,,,,ann@example.com"])
ran = run("--no-tls")
assert (ran.returncode, ran.stderr) == (0, "calexplain: mailed ann@example.com\n"), ran.stderr
assert ran.stdout.count(": 1 byte\n  00 -> 01\n") == 232_525
assert relay.recipients == [["ann@example.com"]], relay.recipients
[mail] = relay.mails
for kind in ["plain", "html"]:
    assert (
        "== Unmapped: 232,525 changed bytes that no symbol describes ==\n\n"
        "Too many to mail: 232,525 regions within 0x00000002-0x0007189a. The report lists them all.\n"
    ) in mail.get_body([kind]).get_content().replace("\r\n", "\n"), kind
assert {file.get_filename(): file.get_content() for file in mail.iter_attachments()} == {
    "before-hex.txt": "# idle\n0x00000000  00\n",
    "after-hex.txt": "# idle\n0x00000000  07\n",
}
