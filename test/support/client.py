"""Sends requests to the built server."""
import json
import os
import time
import urllib.error
import urllib.request
from concurrent.futures import ThreadPoolExecutor

ADMIN = "an-admin-token-for-this-script"
PORTS = [int(os.environ["PORT"]), int(os.environ["PORT"]) + 1]
slowest = {}


def send(token, path, body=None, copy=0, key=None):
    request = urllib.request.Request(
        f"http://127.0.0.1:{PORTS[copy]}{path}",
        data=None if body is None else json.dumps(body).encode(),
        headers={"Authorization": f"Bearer {token}", "Content-Type": "application/json"},
    )
    if key is not None:
        request.add_header("Idempotency-Key", key)
    began = time.monotonic()
    try:
        response = urllib.request.urlopen(request, timeout=60)
    except urllib.error.HTTPError as refusal:
        response = refusal
    with response:
        reply = json.load(response)
    route = "/".join("N" if part.isdigit() else part for part in path.split("/"))
    slowest[route] = max(slowest.get(route, 0), time.monotonic() - began)
    return response.status, reply


def call(token, path, body=None, copy=0):
    status, reply = send(token, path, body, copy)
    assert status == (200 if body is None else 201), (path, status, reply)
    return reply


def send_at_once(token, requests):
    """Each request is a path and a body, and they go to the two copies in turn."""
    with ThreadPoolExecutor(len(requests)) as pool:
        return list(pool.map(lambda at: send(token, *requests[at], at % 2), range(len(requests))))


def pages(path):
    """Follows `next` to the end of a list, and yields each page's ids. The path has a query."""
    after = ""
    while after is not None:
        page = call(ADMIN, f"{path}&after={after}")
        yield [item["id"] for item in page["items"]]
        after = page.get("next")
