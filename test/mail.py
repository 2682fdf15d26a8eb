#!/usr/bin/env python3
"""Has the built program mail a real SMTP server on this machine, and reads what arrives."""
import email
import email.policy
import os
import socketserver
import subprocess
import threading
from pathlib import Path

inbox = {}
connections = []
greeting = "220 ready"


class Relay(socketserver.StreamRequestHandler):
    """Refuses gone@ and any mail over 10 MB, hangs up after the mail for flaky@, and accepts the rest."""

    timeout = 20

    def reply(self, line):
        self.wfile.write(line.encode() + b"\r\n")

    def handle(self):
        connections.append(self.client_address)
        self.reply(greeting)
        for line in self.rfile:
            command = line.decode().strip()
            if command.startswith("RCPT"):
                recipient = command.split("<")[1].rstrip(">")
                self.reply("550 5.1.1 no such user" if recipient.startswith("gone@") else "250 ok")
            elif command == "DATA":
                self.reply("354 go on")
                data = b"".join(iter(self.rfile.readline, b".\r\n"))
                if recipient.startswith("flaky@"):
                    return
                if len(data) > 10_000_000:
                    self.reply("552 5.3.4 too large")
                    continue
                assert recipient not in inbox
                inbox[recipient] = email.message_from_bytes(data, policy=email.policy.default)
                self.reply("250 queued")
            elif command == "QUIT":
                return
            else:
                self.reply("250 ok")


def run(*flags):
    inbox.clear()
    connections.clear()
    arguments = ["old.bin", "new.bin", "-s", "symbols.csv", "--from", "tool@example.com", *flags]
    return subprocess.run(
        [os.environ["PROGRAM"], *arguments],
        env={"SMTP": f"127.0.0.1:{server.server_address[1]}"},
        capture_output=True, encoding="utf-8", timeout=30,
    )


Path("old.bin").write_bytes(bytes([1, 1, 0x01, 0xFF, 0xAA]))
Path("new.bin").write_bytes(bytes([2, 2, 0x02, 0x00, 0xBB]))
Path("symbols.csv").write_text(
    "name,address,type,order,factor,offset,units,axes,owner\n"
    "a,0,u8,,,,,,gone@example.com\n"
    "b,1,u8,,,,,,flaky@example.com\n"
    "<limit>,2,u16,big,0.1,0,°C,,ann@example.com\n",
    encoding="utf-8",
)
server = socketserver.TCPServer(("127.0.0.1", 0), Relay)
threading.Thread(target=server.serve_forever, daemon=True).start()

# Trouble with one owner's mail doesn't keep the others from theirs.
ran = run("--no-tls")
assert ran.returncode == 1 and ran.stderr.splitlines() == [
    "calexplain: gone@example.com wasn't mailed: the relay answered 550 5.1.1 no such user",
    "calexplain: flaky@example.com may not have been mailed: it stopped at the end of data step",
    "calexplain: mailed ann@example.com",
], ran
assert list(inbox) == ["ann@example.com"], inbox
mail = inbox["ann@example.com"]
assert "51.1 -> 51.2 °C" in mail.get_body(["plain"]).get_content()
assert "&lt;limit&gt;" in mail.get_body(["html"]).get_content()
assert all("0x00000004: 1 byte" in mail.get_body([kind]).get_content() for kind in ["plain", "html"])
assert {file.get_filename(): file.get_content() for file in mail.iter_attachments()} == {
    "before-hex.txt": "# <limit>\n0x00000002  01 ff\n# (unmapped)\n0x00000004  aa\n",
    "after-hex.txt": "# <limit>\n0x00000002  02 00\n# (unmapped)\n0x00000004  bb\n",
}

# Nothing is sent in the clear unless that was asked for.
ran = run()
assert ran.returncode == 1 and not inbox and ran.stderr.count("TLS") == 3, ran

# A relay that turns us away is only tried once.
greeting = "554 go away"
ran = run("--no-tls")
assert ran.returncode == 1 and ran.stderr.count("wasn't mailed") == 3, ran
assert len(connections) == 1, connections

# Rebuilt code changes bytes all over an image, and the owner still gets their mail.
greeting = "220 ready"
Path("old.bin").write_bytes(bytes(2 << 20))
Path("new.bin").write_bytes((b"\7" + b"\0\1" * 232_525).ljust(2 << 20, b"\0"))
Path("symbols.csv").write_text(
    "name,address,type,order,factor,offset,units,axes,owner\nidle,0,u8,,,,,,ann@example.com\n"
)
ran = run("--no-tls")
assert (ran.returncode, ran.stderr) == (0, "calexplain: mailed ann@example.com\n"), ran.stderr
assert ran.stdout.count(": 1 byte\n  00 -> 01\n") == 232_525
mail = inbox["ann@example.com"]
for kind in ["plain", "html"]:
    assert (
        "== Unmapped: 232,525 changed bytes that no symbol describes ==\n\n"
        "Too many to mail: 232,525 regions within 0x00000002-0x0007189a. The report lists them all.\n"
    ) in mail.get_body([kind]).get_content().replace("\r\n", "\n"), kind
assert {file.get_filename(): file.get_content() for file in mail.iter_attachments()} == {
    "before-hex.txt": "# idle\n0x00000000  00\n",
    "after-hex.txt": "# idle\n0x00000000  07\n",
}
