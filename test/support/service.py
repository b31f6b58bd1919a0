"""Starts the built program and calls it, for the scripts in test/."""
import contextlib
import http.client
import json
import os
import subprocess
import time

PORT = int(os.environ["PORT"])
RELAY_PORT = PORT + 1
TOKEN = "a-token-for-the-scripts"


def environment_with(**changes):
    """Returns the service's environment, with these changes. None leaves a setting unset."""
    settings = {
        "STAFF_TOKENS": f"ann:{TOKEN}",
        "SMTP": f"127.0.0.1:{RELAY_PORT}",
        "SMTP_TLS": "false",
        "MAIL_FROM": "research@uni.example",
    } | changes
    environment = dict(os.environ) | settings
    return {name: value for name, value in environment.items() if value is not None}


@contextlib.contextmanager
def running(**changes):
    """Runs the service with these changes to its settings."""
    environment = environment_with(**changes)
    with open("service.log", "a") as log:
        service = subprocess.Popen(
            [os.environ["PROGRAM"]], env=environment, stdout=subprocess.PIPE, stderr=log
        )
    try:
        assert service.stdout.readline(), "the service didn't start: " + open("service.log").read()
        yield service
    finally:
        service.kill()
        service.wait()


def call(method, path, body=None, status=200):
    with contextlib.closing(http.client.HTTPConnection("127.0.0.1", PORT, timeout=120)) as client:
        headers = {"authorization": f"Bearer {TOKEN}", "content-type": "application/json"}
        client.request(method, path, None if body is None else json.dumps(body), headers)
        reply = client.getresponse()
        content = reply.read()
    assert reply.status == status, (method, path, reply.status, content[:500])
    return content


def count_reminders(query):
    return len(json.loads(call("GET", f"/reminders?{query}"))["reminders"])


def wait_until(condition):
    give_up = time.monotonic() + 60
    while not condition():
        assert time.monotonic() < give_up, "it never happened"
        time.sleep(0.05)
