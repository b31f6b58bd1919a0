#!/usr/bin/env python3
"""Stops the built program midway through a batch, and counts the mail that a real socket gets."""
import datetime
import signal
import socketserver
import threading
import time

from support.service import RELAY_PORT, call, count_reminders, running, wait_until

received = []
may_answer = threading.Event()


class Relay(socketserver.StreamRequestHandler):
    def handle(self):
        try:
            self.converse()
        except ConnectionError:
            pass  # The service was killed.

    def converse(self):
        self.wfile.write(b"220 ready\r\n")
        for line in self.rfile:
            if line.startswith(b"RCPT"):
                recipient = line
            if line.startswith(b"DATA"):
                self.wfile.write(b"354 go on\r\n")
                if b".\r\n" not in self.rfile:
                    return
                received.append(recipient)
                may_answer.wait()
            self.wfile.write(b"221 bye\r\n" if line.startswith(b"QUIT") else b"250 ok\r\n")


def interrupt_batch(name, stop):
    """Has 30 reminders sent across a restart, and returns how many of them were confirmed."""
    today = str(datetime.date.today())
    award = {
        "sponsor": name,
        "title": "Coral reefs",
        "investigators": [{"name": "Ada", "email": f"{name}{n}@uni.example"} for n in range(10)],
        "start": today,
        "end": today,
        "roll": "following",
        "reports": [
            {"kind": kind, "due": {"days": 20}, "after": "end"}
            for kind in ["interim", "annual", "final"]
        ],
    }

    received.clear()
    may_answer.clear()
    with running() as service:
        call("PUT", f"/sponsors/{name}", {"name": name, "holidays": []}, 201)
        call("PUT", f"/awards/{name}", award, 201)
        wait_until(lambda: 0 < len(received) == count_reminders(f"award={name}&status=unconfirmed"))
        service.send_signal(stop)
        time.sleep(1)
        may_answer.set()
        assert service.wait(30) == (0 if stop == signal.SIGTERM else -stop)

    assert len(received) < 30, "the batch wasn't interrupted"
    with running():
        wait_until(lambda: count_reminders(f"award={name}&status=queued") == 0)
        time.sleep(3)
        assert all(received.count(recipient) <= 3 for recipient in received), received
        return count_reminders(f"award={name}&status=sent")


socketserver.ThreadingTCPServer.daemon_threads = True
socketserver.ThreadingTCPServer.allow_reuse_address = True
socketserver.ThreadingTCPServer.request_queue_size = 64
with socketserver.ThreadingTCPServer(("127.0.0.1", RELAY_PORT), Relay) as relay:
    threading.Thread(target=relay.serve_forever, daemon=True).start()
    assert interrupt_batch("stopped", signal.SIGTERM) == len(received) == 30
    assert interrupt_batch("killed", signal.SIGKILL) < len(received) <= 30
