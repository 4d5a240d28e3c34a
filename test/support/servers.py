"""Starts and stops the built server."""
import os
import subprocess
import time
import urllib.request
from contextlib import contextmanager

from .client import ADMIN, PORTS, call, slowest


def wait_until_up(port):
    for _ in range(300):
        try:
            return urllib.request.urlopen(f"http://127.0.0.1:{port}/healthz", timeout=5).close()
        except OSError:
            time.sleep(0.1)
    raise TimeoutError("the server didn't start")


@contextmanager
def running_server(copies=1):
    settings = [{**os.environ, "PORT": str(port), "ADMIN_TOKEN": ADMIN} for port in PORTS[:copies]]
    servers = [subprocess.Popen([os.environ["PROGRAM"]], env=env) for env in settings]
    try:
        for port in PORTS[:copies]:
            wait_until_up(port)
        yield
    finally:
        for server in servers:
            server.terminate()
            server.wait()


@contextmanager
def two_servers():
    """Gives a reviewer's token, and afterward prints how long each route took."""
    with running_server(copies=2):
        account = call(ADMIN, "/accounts", {"name": "ola", "role": "reviewer"})
        yield call(ADMIN, f"/accounts/{account['id']}/token", {})["token"]
        for route, seconds in slowest.items():
            print(f"{seconds:6.3f} s at most for {route}")
