#!/usr/bin/env python3
"""Sends a reminder to a relay that wants TLS and a login, and to impostors that get nothing."""
import base64
import datetime
import os
import pathlib
import socketserver
import ssl
import subprocess
import threading

from support.service import (
    RELAY_PORT, TOKEN, call, count_reminders, environment_with, running, wait_until
)

USER, PASSWORD = "office", "p@ss:w0rd-for-the-relay"
LOGIN = f"{USER}:{PASSWORD}@localhost"


def make_certificate(name, extension, signer=None):
    command = "openssl req -x509 -newkey ec -pkeyopt ec_paramgen_curve:P-256 -nodes -days 2"
    command += f" -subj /CN={name} -keyout {name}.key -out {name}.pem -addext {extension}"
    if signer:
        command += f" -CA {signer}.pem -CAkey {signer}.key -addext basicConstraints=CA:FALSE"
    subprocess.run(command.split(), check=True, capture_output=True)


class Conversation(socketserver.BaseRequestHandler):
    def handle(self):
        self.request.settimeout(30)
        try:
            self.converse(self.server)
        except OSError:
            pass  # The service refused the certificate, or was stopped.

    def say(self, *lines):
        self.request.sendall("".join(f"{line}\r\n" for line in lines).encode())

    def converse(self, relay):
        lines, is_secure, is_known = self.request.makefile("rb"), False, relay.password is None
        self.say("220 ready")
        while line := lines.readline():
            verb, *words = line.decode().split()
            relay.heard.append(f"{verb} in TLS" if is_secure else verb)
            if verb == "EHLO":
                offer = ["250-STARTTLS"] if relay.certificate and not is_secure else []
                self.say("250-hello", *offer, "250 AUTH PLAIN")
            elif verb == "STARTTLS" and relay.certificate:
                self.say("220 go on")
                context = ssl.SSLContext(ssl.PROTOCOL_TLS_SERVER)
                context.load_cert_chain(f"{relay.certificate}.pem", f"{relay.certificate}.key")
                self.request = context.wrap_socket(self.request, server_side=True)
                lines, is_secure = self.request.makefile("rb"), True
            elif verb == "AUTH":
                is_known = base64.b64decode(words[1]).decode() == f"\0{USER}\0{relay.password}"
                self.say("235 2.7.0 welcome" if is_known else "535 5.7.8 wrong password")
            elif verb == "QUIT":
                return self.say("221 bye")
            elif not is_known:
                self.say("530 5.7.0 log in first")
            elif verb == "DATA":
                self.say("354 go on")
                if b".\r\n" not in lines:
                    return
                relay.mails += 1
                self.say("250 taken")
            else:
                self.say("250 ok" if verb in ("MAIL", "RCPT") else "502 not offered")


class Relay(socketserver.ThreadingTCPServer):
    allow_reuse_address = daemon_threads = True

    def __init__(self, certificate, password):
        super().__init__(("127.0.0.1", RELAY_PORT), Conversation)
        self.certificate, self.password = certificate, password
        self.heard, self.mails = [], 0


def retries_logged():
    with open("service.log") as log:
        return log.read().count("so it will be retried")


def try_reminder(folder, status, certificate="campus", password=PASSWORD, **settings):
    """Runs the service until its reminder is sent or put off. Returns what the relay heard."""
    today = str(datetime.date.today())
    award = {
        "sponsor": "nsf",
        "title": "Coral reefs",
        "investigators": [{"name": "Ada", "email": "ada@uni.example"}],
        "start": today,
        "end": today,
        "roll": "following",
        "reports": [{"kind": "final", "due": {"days": 25}, "after": "end"}],
    }

    # SMTP_TLS isn't set, so these try the default.
    usual = {"SMTP": f"localhost:{RELAY_PORT}", "SMTP_TLS": None, "SMTP_LOGIN": LOGIN}
    is_new, retries = not os.path.exists(folder), retries_logged()
    with Relay(certificate, password) as relay:
        threading.Thread(target=relay.serve_forever, args=[0.05], daemon=True).start()
        with running(**usual | settings, DATA=folder, SSL_CERT_FILE="authority.pem"):
            if is_new:
                call("PUT", "/sponsors/nsf", {"name": "NSF", "holidays": []}, 201)
                call("PUT", "/awards/reef", award, 201)
            wait_until(lambda: count_reminders("status=sent") > 0 or retries_logged() > retries)
            assert count_reminders(f"status={status}") == 1, (folder, relay.heard)
        relay.shutdown()

    assert relay.mails == (1 if status == "sent" else 0), (folder, relay.heard)
    return [command for command in relay.heard if not command.startswith("QUIT")]


def files_in(folder):
    return {path: path.read_bytes() for path in pathlib.Path(folder).iterdir()}


def expect_wrong_roots(**settings):
    program, environment = os.environ["PROGRAM"], environment_with(**settings)
    ended = subprocess.run([program], env=environment, capture_output=True, text=True, timeout=20)
    assert ended.returncode == 2 and "SSL_CERT_FILE" in ended.stderr, (settings, ended)


make_certificate("authority", "keyUsage=keyCertSign")
make_certificate("stranger", "keyUsage=keyCertSign")
make_certificate("campus", "subjectAltName=DNS:localhost", "authority")
make_certificate("other-host", "subjectAltName=DNS:elsewhere.example", "authority")
make_certificate("forged", "subjectAltName=DNS:localhost", "stranger")
open("service.log", "a").close()

SECURING = ["EHLO", "STARTTLS", "EHLO in TLS"]
MAILING = ["MAIL in TLS", "RCPT in TLS", "DATA in TLS"]
LOGGED_IN = SECURING + ["AUTH in TLS"] + MAILING
assert try_reminder("login", "sent") == LOGGED_IN
assert try_reminder("no-login", "sent", password=None, SMTP_LOGIN=None) == SECURING + MAILING

# An impostor gets neither the password nor the mail, which the real relay still gets afterward.
for folder, impostor, commands in [
    ("no-tls", {"certificate": None}, ["EHLO"]),
    ("no-tls-or-login", {"certificate": None, "password": None, "SMTP_LOGIN": None}, ["EHLO"]),
    ("forged", {"certificate": "forged"}, ["EHLO", "STARTTLS"]),
    ("other-host", {"certificate": "other-host"}, ["EHLO", "STARTTLS"]),
]:
    heard = try_reminder(folder, "queued", **impostor)
    assert set(heard) == set(commands), (folder, heard)  # It may have begun a second try.
    assert try_reminder(folder, "sent") == LOGGED_IN, folder

# A bad login leaves the reminder queued. The next try is a minute later, so it's in mailing.tests.
assert try_reminder("wrong", "queued", password="a-newer-one") == SECURING + ["AUTH in TLS"]
assert try_reminder("missing", "queued", SMTP_LOGIN=None) == SECURING + ["MAIL in TLS"]
assert try_reminder("tls-off", "queued", SMTP_TLS="false", SMTP_LOGIN=None) == ["EHLO", "MAIL"]

# Roots that can't be used stop the service before it opens its data, even if it needs no TLS.
os.mkdir("folder")
open("empty.pem", "w").close()
stored = files_in("login")
for roots in ["nope.pem", "folder", "empty.pem", "authority.key"]:
    for relay in [{"SMTP_TLS": None}, {"SMTP_TLS": "false"}, {"SMTP": "log", "SMTP_TLS": None}]:
        for folder in ["new", "login"]:
            expect_wrong_roots(**relay, SSL_CERT_FILE=roots, DATA=folder)
assert not os.path.exists("new") and files_in("login") == stored

os.symlink(os.path.abspath("authority.pem"), "linked.pem")
for roots in [None, "", "linked.pem"]:
    with running(SSL_CERT_FILE=roots, DATA="login"):
        assert count_reminders("status=sent") == 1

with open("service.log") as log:
    logged = log.read()
for secret in [PASSWORD, base64.b64encode(f"\0{USER}\0{PASSWORD}".encode()).decode(), TOKEN]:
    assert secret not in logged
