"""A real SMTP server on this machine, for the scripts to have the built program mail."""
import base64
import email
import email.policy
import re
import socketserver
import threading


class Relay(socketserver.TCPServer):
    """Refuses gone@ and any mail over 10 MB, hangs up after the mail for flaky@, and accepts the rest.

    Given a `tls` context, it offers STARTTLS and then a login, and accepts only the password `right`."""

    def __init__(self, tls=None):
        super().__init__(("127.0.0.1", 0), Conversation)
        self.address = f"127.0.0.1:{self.server_address[1]}"
        self.tls = tls
        self.greeting = "220 ready"
        self.forget()
        threading.Thread(target=self.serve_forever, daemon=True).start()

    def forget(self):
        self.connections = 0
        self.passwords = []  # Each one that was tried.
        self.recipients = []  # A list for each mail that was accepted.
        self.mails = []


class Conversation(socketserver.BaseRequestHandler):
    def handle(self):
        self.server.connections += 1
        self.request.settimeout(60)
        self.reply(self.server.greeting)
        self.answer_commands(offer="STARTTLS" if self.server.tls else None)

    def reply(self, text):
        self.request.sendall(text.encode() + b"\r\n")

    def answer_commands(self, offer):
        relay, lines, recipients = self.server, self.request.makefile("rb"), []
        for line in lines:
            command = line.decode().strip()
            if command.startswith("EHLO") and offer:
                self.reply(f"250-relay\r\n250 {offer}")
            elif command == "STARTTLS":
                self.reply("220 go on")
                try:
                    self.request = relay.tls.wrap_socket(self.request, server_side=True)
                except OSError:  # The program refused the certificate.
                    return
                return self.answer_commands(offer="AUTH PLAIN")
            elif command.startswith("AUTH PLAIN "):
                relay.passwords.append(base64.b64decode(command.split()[2]).decode().split("\0")[2])
                self.reply("235 welcome" if relay.passwords[-1] == "right" else "535 5.7.8 bad password")
            elif command.startswith("RCPT"):
                recipients.append(re.search("<(.*)>", command)[1])
                self.reply("550 5.1.1 no such user" if recipients[-1].startswith("gone@") else "250 ok")
            elif command == "DATA":
                self.reply("354 go on")
                data = read_data(lines)
                if data is None or recipients[-1].startswith("flaky@"):
                    return
                self.take_mail(recipients, data)
                recipients = []
            elif command == "QUIT":
                return
            else:
                self.reply("250 ok")

    def take_mail(self, recipients, data):
        if len(data) > 10_000_000:
            return self.reply("552 5.3.4 too large")
        self.server.recipients.append(recipients)
        self.server.mails.append(email.message_from_bytes(data, policy=email.policy.default))
        self.reply("250 queued")


def read_data(lines):
    """Returns a mail as it was written, or None if the program hangs up before its end."""
    data = []
    for line in lines:
        if line == b".\r\n":
            return b"".join(data)
        data.append(line.removeprefix(b"."))
    return None
