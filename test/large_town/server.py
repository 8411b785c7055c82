"""Starts the built server, and calls it as the page would."""
import http.client
import json
import os
import random
import signal
import socket
import subprocess
import sys
import tempfile
import time
import uuid

ADMIN = {"email": "admin@example.com", "password": "a-password"}


class Client:
    def __init__(self, port):
        self.port, self.cookie = port, ""

    def call(self, export, **arguments):
        headers = {
            "content-type": "application/json",
            "cookie": self.cookie,
            "idempotency-key": str(uuid.uuid4()),
        }
        connection = http.client.HTTPConnection("127.0.0.1", self.port, timeout=60)
        connection.request("POST", f"/_calls/{export}", json.dumps(arguments), headers)
        reply = connection.getresponse()
        body = reply.read()
        connection.close()
        assert reply.status == 200, (export, reply.status, body)
        if cookies := reply.headers.get_all("set-cookie"):
            self.cookie = "; ".join(cookie.split(";")[0] for cookie in cookies)
        return json.loads(body)


def give_up_after(seconds, message):
    signal.signal(signal.SIGALRM, lambda *_: sys.exit(message))
    signal.alarm(seconds)


def wait_for(port):
    for _ in range(300):
        with socket.socket() as probe:
            if probe.connect_ex(("127.0.0.1", port)) == 0:
                return
        time.sleep(0.1)
    sys.exit("The server didn't start.")


def with_server(check):
    """Gives `check` a client for the admin of a server that has no data."""
    random.seed(1)
    port = int(os.environ["PORT"])
    with tempfile.TemporaryDirectory() as folder:
        settings = {
            "DATA": f"{folder}/data",
            "ADMIN_EMAIL": ADMIN["email"],
            "ADMIN_PASSWORD": ADMIN["password"],
        }
        server = subprocess.Popen(sys.argv[1], env=os.environ | settings, stderr=subprocess.DEVNULL)
        try:
            wait_for(port)
            admin = Client(port)
            admin.call("account/sign_in", **ADMIN)
            check(admin)
        finally:
            server.terminate()
            server.wait()
