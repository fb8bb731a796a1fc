"""Starts the built program, and plays its engineer and its agents. The scripts import this."""
import contextlib
import datetime
import http.client
import json
import os
import subprocess
import threading
import time
from concurrent.futures import ThreadPoolExecutor

ENGINEER = "a-token-for-the-scripts-only"
connections = threading.local()


def call(token, method, path, body=None, status=200):
    if not hasattr(connections, "open"):
        connections.open = http.client.HTTPConnection("127.0.0.1", int(os.environ["PORT"]))
    headers = {"authorization": f"Bearer {token}", "content-type": "application/json"}
    connections.open.request(method, path, body and json.dumps(body).encode(), headers)
    reply = connections.open.getresponse()
    text = reply.read()
    assert reply.status == status, (method, path, reply.status, text[:300])
    return json.loads(text) if text else None


def in_parallel(function, items):
    with ThreadPoolExecutor(16) as pool:
        return list(pool.map(function, items))


def get_trial(id):
    """Asks on a new connection, since the server closes one that has been idle for minutes."""
    [trial] = in_parallel(lambda id: call(ENGINEER, "GET", f"/trials/{id}"), [id])
    return trial


def seconds_since(timestamp):
    return time.time() - datetime.datetime.fromisoformat(timestamp).timestamp()


def wait_until(timestamp, plus_seconds=0):
    time.sleep(max(plus_seconds - seconds_since(timestamp), 0))


def await_judged(id, due, within_seconds=10):
    """Returns the trial once it's judged, which has to be soon after `due`."""
    wait_until(due)
    while (trial := get_trial(id))["status"] != "judged":
        assert seconds_since(due) < within_seconds, "it wasn't judged in time"
        time.sleep(0.05)

    print(f"judged {seconds_since(due):.2f} s after it was due")
    return trial


@contextlib.contextmanager
def server():
    """Runs the program on the current folder's data, and kills it with no warning at the end."""
    settings = dict(os.environ, ENGINEER_TOKENS=f"eve:{ENGINEER}")
    with open("server.log", "a") as log:
        process = subprocess.Popen([os.environ["PROGRAM"]], env=settings, stderr=log, stdout=log)
    try:
        deadline = time.monotonic() + 120
        while True:
            connections.__dict__.clear()
            try:
                call(ENGINEER, "GET", "/trials?limit=1")
                break
            except ConnectionError:
                assert process.poll() is None and time.monotonic() < deadline, "it didn't start"
                time.sleep(0.1)
        yield
    finally:
        process.kill()
        process.wait()


class Agent:
    def __init__(self, name, hardware):
        self.name, self.hardware, self.build = name, hardware, "v1"
        self.key = call(ENGINEER, "POST", "/machines", {"name": name}, 201)["key"]

    def report_of(self, minutes, errors):
        now = int(time.time()) // 60 * 60
        measurements = [
            {
                "minute": time.strftime("%Y-%m-%dT%H:%M:00Z", time.gmtime(now - 60 * ago)),
                "build": self.build,
                "requests": 1_000_000_000,
                "errors": errors,
            }
            for ago in range(minutes, 0, -1)
        ]
        profile = {"hardware": self.hardware, "workload": "web", "build": self.build}
        return {**profile, "measurements": measurements}

    def report(self, minutes, errors=10):
        """Reports the last whole minutes, and returns the machine's instruction."""
        answer = call(self.key, "POST", "/agent/report", self.report_of(minutes, errors))
        return answer["instruction"]

    def follow_instruction(self):
        self.build = self.report(0)["build"]
