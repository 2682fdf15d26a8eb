#!/usr/bin/env python3
"""Has the built program log in to a real SMTP server on this machine, over STARTTLS."""
import base64
import os
import shutil
import socketserver
import ssl
import subprocess
import sys
import threading
from pathlib import Path

if not shutil.which("openssl"):
    Path(os.environ["SKIP_FILE"]).write_text("it needs openssl, to make a certificate")
    sys.exit(0)

subprocess.run(
    ["openssl", "req", "-x509", "-newkey", "ec", "-pkeyopt", "ec_paramgen_curve:P-256", "-nodes", "-days", "2",
     "-subj", "/CN=relay", "-addext", "subjectAltName=IP:127.0.0.1", "-addext", "basicConstraints=CA:FALSE",
     "-keyout", "key.pem", "-out", "certificate.pem"],
    check=True, capture_output=True,
)
context = ssl.SSLContext(ssl.PROTOCOL_TLS_SERVER)
context.load_cert_chain("certificate.pem", "key.pem")

passwords = []
mailed = []


class Relay(socketserver.BaseRequestHandler):
    """Offers a login once TLS has started, and accepts only the password `right`."""

    def handle(self):
        self.request.settimeout(20)
        self.converse(self.request, offer="STARTTLS", greeting="220 ready")

    def converse(self, connection, offer, greeting=None):
        def reply(text):
            connection.sendall(text.encode() + b"\r\n")

        if greeting:
            reply(greeting)
        lines = connection.makefile("rb")
        for line in lines:
            command = line.decode().strip()
            if command.startswith("EHLO"):
                reply(f"250-relay\r\n250 {offer}")
            elif command == "STARTTLS":
                reply("220 go on")
                try:
                    secured = context.wrap_socket(connection, server_side=True)
                except OSError:  # The program refused the certificate.
                    return
                return self.converse(secured, offer="AUTH PLAIN")
            elif command.startswith("AUTH PLAIN "):
                passwords.append(base64.b64decode(command.split()[2]).decode().split("\0")[2])
                reply("235 welcome" if passwords[-1] == "right" else "535 5.7.8 bad password")
            elif command.startswith("RCPT"):
                recipient = command.split("<")[1].rstrip(">")
                reply("250 ok")
            elif command == "DATA":
                reply("354 go on")
                while lines.readline() not in (b".\r\n", b""):
                    pass
                mailed.append(recipient)
                reply("250 queued")
            elif command == "QUIT":
                return
            else:
                reply("250 ok")


def run(password, trusts_relay=True):
    passwords.clear()
    mailed.clear()
    settings = {"SMTP": f"127.0.0.1:{server.server_address[1]}", "SMTP_LOGIN": f"me:{password}@127.0.0.1"}
    if trusts_relay:
        settings["SSL_CERT_FILE"] = os.path.abspath("certificate.pem")
    return subprocess.run(
        [os.environ["PROGRAM"], "old.bin", "new.bin", "-s", "symbols.csv", "--from", "tool@example.com"],
        env=settings, capture_output=True, encoding="utf-8", timeout=30,
    )


Path("old.bin").write_bytes(bytes([1, 1]))
Path("new.bin").write_bytes(bytes([2, 2]))
Path("symbols.csv").write_text(
    "name,address,type,order,factor,offset,units,axes,owner\n"
    "a,0,u8,,,,,,ann@example.com\n"
    "b,1,u8,,,,,,bo@example.com\n"
)
server = socketserver.TCPServer(("127.0.0.1", 0), Relay)
threading.Thread(target=server.serve_forever, daemon=True).start()

ran = run("right")
assert ran.returncode == 0 and passwords == ["right", "right"], ran
assert mailed == ["ann@example.com", "bo@example.com"], mailed

# A wrong password is only tried once, since more tries could lock the account.
ran = run("hunter2")
assert ran.returncode == 1 and passwords == ["hunter2"] and not mailed, ran
assert ran.stderr.count("wasn't mailed: the relay answered 535") == 2 and "hunter2" not in ran.stderr, ran

# A relay that can't prove who it is gets neither the password nor a mail.
ran = run("right", trusts_relay=False)
assert ran.returncode == 1 and not passwords and not mailed, ran
assert ran.stderr.count("wasn't mailed") == 2, ran
