"""Starts the built server, and calls it."""
import contextlib
import http.client
import json
import os
import subprocess
import time

ADMIN_TOKEN = "the-admin-token-for-scripts"


class Client:
    def __init__(self, port, token=ADMIN_TOKEN):
        self.port, self.token = port, token

    def send(self, method, path, body=None):
        """Returns the reply's status and its body as bytes."""
        headers = {"authorization": f"Bearer {self.token}", "content-type": "application/json"}
        with contextlib.closing(http.client.HTTPConnection("127.0.0.1", self.port, 120)) as link:
            link.request(method, path, None if body is None else json.dumps(body), headers)
            reply = link.getresponse()
            return reply.status, reply.read()

    def call(self, method, path, body=None, may_refuse=()):
        """Returns the reply's JSON, or None if it's refused with one of the given codes."""
        status, text = self.send(method, path, body)
        answer = json.loads(text)
        if status < 300:
            return answer
        assert answer.get("code") in may_refuse, (method, path, status, text)
        return None

    def add_account(self, role):
        added = self.call("POST", "/accounts", {"name": role, "role": role})
        return added["id"], Client(self.port, added["token"])


@contextlib.contextmanager
def server(number=0):
    """Runs a copy of the server, and yields its admin."""
    port = int(os.environ["PORT"]) + number
    settings = dict(os.environ, PORT=str(port), ADMIN_TOKEN=ADMIN_TOKEN)
    with open(f"server-{number}.log", "w+") as log:
        process = subprocess.Popen([os.environ["PROGRAM"]], env=settings, stderr=log)
        try:
            admin = Client(port)
            deadline = time.monotonic() + 60
            while not is_ready(admin):
                assert process.poll() is None and time.monotonic() < deadline, "it didn't start"
                time.sleep(0.1)
            yield admin
        except BaseException:
            log.seek(0)
            print("".join([line for line in log if "audit" not in line][-20:]))
            raise
        finally:
            process.terminate()
            process.wait(60)


def is_ready(client):
    try:
        return client.send("GET", "/healthz")[0] == 200
    except ConnectionError:
        return False
