# Starts and calls the built program, for the scripts beside this file.
import contextlib
import http.client
import json
import os
import subprocess
import time

SELLER = "the-sellers-token-for-scripts"


class Server:
    def __init__(self, port):
        self.port = port

    def send(self, token, method, path, body=None):
        """Returns the reply's status and its JSON."""
        headers = {"authorization": f"Bearer {token}", "content-type": "application/json"}
        with contextlib.closing(http.client.HTTPConnection("127.0.0.1", self.port, timeout=60)) as connection:
            connection.request(method, path, None if body is None else json.dumps(body), headers)
            reply = connection.getresponse()
            return reply.status, json.loads(reply.read())

    def call(self, token, method, path, body=None):
        status, reply = self.send(token, method, path, body)
        assert status in (200, 201), (method, path, status, reply)
        return reply

    def add_storefront(self, name):
        """Returns its id and its token."""
        account = self.call(SELLER, "POST", "/accounts", {"name": name, "role": "storefront"})
        return account["id"], self.call(SELLER, "POST", f"/accounts/{account['id']}/token")["token"]

    def is_up(self):
        try:
            return self.send(SELLER, "GET", "/accounts")[0] == 200
        except ConnectionError:
            return False


def wait_until(condition, seconds=60):
    deadline = time.monotonic() + seconds
    while not condition():
        assert time.monotonic() < deadline, "waited too long"
        time.sleep(0.1)


@contextlib.contextmanager
def running(number=0):
    port = int(os.environ["PORT"]) + number
    settings = {**os.environ, "PORT": str(port), "ADMIN_TOKEN": SELLER}
    process = subprocess.Popen([os.environ["PROGRAM"]], env=settings)
    try:
        server = Server(port)
        wait_until(server.is_up)
        yield server
    finally:
        process.terminate()
        process.wait()
