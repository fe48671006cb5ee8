#!/usr/bin/env python3
"""Starts the built server on a valley that was saved before hosts could close one.

saved/mid_season.zip has the data folder that the earlier program left on day 3, after walks, a
trade and an award. Its shown.json has what that program then replied.
"""
import json
import os
import pathlib
import subprocess
import urllib.request
import zipfile


def call(token, path, body=None):
    headers = {"content-type": "application/json"}
    if token:
        headers["authorization"] = "Bearer " + token
    data = None if body is None else json.dumps(body).encode()
    request = urllib.request.Request(os.environ["URL"] + path, data, headers)
    with urllib.request.build_opener(urllib.request.ProxyHandler({})).open(request, timeout=60) as reply:
        return json.load(reply)


def sign_in(path, name):
    return call(None, path, {"name": name, "password": "a long password"})["token"]


os.umask(0o077)
zipfile.ZipFile(pathlib.Path(__file__).parent / "saved/mid_season.zip").extractall()
shown = json.loads(pathlib.Path("shown.json").read_text())
valley = "/valleys/" + shown["valley"]["id"]

server = subprocess.Popen([os.environ["PROGRAM"]], stdout=subprocess.PIPE, stderr=subprocess.DEVNULL)
try:
    assert server.stdout.readline(), "the server didn't start"
    assert call(sign_in("/login", "hal"), valley) == {**shown["valley"], "takes_newcomers": True}
    for name, replies in shown["replies"].items():
        token = sign_in("/login", name)
        for path, reply in replies.items():
            assert call(token, valley + path) == reply, (name, path)

    joined = call(sign_in("/join", "cy"), valley + "/mapmakers", {"invitation": shown["valley"]["invitation"]})
    assert joined["mapmakers"] == ["ann", "bo", "cy"]
finally:
    server.kill()
    server.wait()
