"""How the scripts start the built server, and call it."""
import contextlib
import http.client
import json
import os
import subprocess
import time

# The seconds that the slowest call took, by its method and the last word of its path.
slowest = {}


@contextlib.contextmanager
def serving(folder=".", **settings):
    """Runs the server in a folder, with these environment variables too, and then kills it."""
    env = {**os.environ, **settings}
    server = subprocess.Popen([env["PROGRAM"]], cwd=folder, env=env, stdout=subprocess.PIPE, stderr=subprocess.DEVNULL)
    try:
        assert server.stdout.readline(), "the server didn't start"
        yield server
    finally:
        server.kill()
        server.wait()


def call(token, method, path, body=None, expect=(200, 201)):
    connection = http.client.HTTPConnection("127.0.0.1", int(os.environ["PORT"]), timeout=60)
    headers = {"content-type": "application/json"}
    if token:
        headers["authorization"] = "Bearer " + token
    began = time.monotonic()
    connection.request(method, path, None if body is None else json.dumps(body), headers)
    reply = connection.getresponse()
    text = reply.read().decode()
    connection.close()
    route = path.split("?")[0].split("/")[-1]
    if route.isalpha():
        slowest[method, route] = max(slowest.get((method, route), 0), time.monotonic() - began)
    assert reply.status in expect, (method, path, reply.status, text)
    return json.loads(text)


def sign_in(path, name):
    """Returns the token that /join or /login gives."""
    return call(None, "POST", path, {"name": name, "password": "a long password"})["token"]
