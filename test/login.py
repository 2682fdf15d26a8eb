#!/usr/bin/env python3
"""Has the built program log in to a real SMTP server on this machine, over STARTTLS."""
import os
import shutil
import ssl
import subprocess
import sys
from pathlib import Path

from inputs import write_inputs
from relay import Relay

if not shutil.which("openssl"):
    Path(os.environ["SKIP_FILE"]).write_text("it needs openssl, to make a certificate")
    sys.exit(0)

subprocess.run(
    ["openssl", "req", "-x509", "-newkey", "ec", "-pkeyopt", "ec_paramgen_curve:P-256", "-nodes", "-days", "2",
     "-subj", "/CN=relay", "-addext", "subjectAltName=IP:127.0.0.1", "-addext", "basicConstraints=CA:FALSE",
     "-keyout", "key.pem", "-out", "certificate.pem"],
    check=True, capture_output=True,
)
context = ssl.SSLContext(ssl.PROTOCOL_TLS_SERVER)
context.load_cert_chain("certificate.pem", "key.pem")
relay = Relay(tls=context)


def run(password, trusts_relay=True):
    relay.forget()
    settings = {"SMTP": relay.address, "SMTP_LOGIN": f"me:{password}@127.0.0.1"}
    if trusts_relay:
        settings["SSL_CERT_FILE"] = os.path.abspath("certificate.pem")
    return subprocess.run(
        [os.environ["PROGRAM"], "old.bin", "new.bin", "-s", "symbols.csv", "--from", "tool@example.com"],
        env=settings, capture_output=True, encoding="utf-8", timeout=30,
    )


write_inputs([1, 1], [2, 2], ["a,0,u8,,,,,,ann@example.com", "b,1,u8,,,,,,bo@example.com"])

ran = run("right")
assert ran.returncode == 0 and relay.passwords == ["right", "right"], ran
assert relay.recipients == [["ann@example.com"], ["bo@example.com"]], relay.recipients

# A wrong password is only tried once, since more tries could lock the account.
ran = run("hunter2")
assert ran.returncode == 1 and relay.passwords == ["hunter2"] and not relay.mails, ran
assert ran.stderr.count("wasn't mailed: the relay answered 535") == 2 and "hunter2" not in ran.stderr, ran

# A relay that can't prove who it is gets neither the password nor a mail.
ran = run("right", trusts_relay=False)
assert ran.returncode == 1 and not relay.passwords and not relay.mails, ran
assert ran.stderr.count("wasn't mailed") == 2, ran
