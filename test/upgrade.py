#!/usr/bin/env python3
"""Starts the built server on valleys that earlier programs saved.

saved/mid_season.zip is from before hosts could close a valley, saved/unscouted.zip from before
scouts, and saved/one_host.zip from before handovers. Each has the data folder that its program left
on day 3, after walks, a trade and an award. Its shown.json has what that program then replied.
"""
import contextlib
import json
import os
import pathlib
import subprocess
import urllib.error
import urllib.request
import zipfile


def call(token, path, body=None):
    headers = {"content-type": "application/json"}
    if token:
        headers["authorization"] = "Bearer " + token
    data = None if body is None else json.dumps(body).encode()
    request = urllib.request.Request(os.environ["URL"] + path, data, headers)
    with urllib.request.build_opener(urllib.request.ProxyHandler({})).open(request, timeout=60) as reply:
        return json.load(reply)


def refusal(token, path, body):
    try:
        call(token, path, body)
    except urllib.error.HTTPError as refused:
        return refused.code, json.load(refused)["error"]


def sign_in(path, name):
    return call(None, path, {"name": name, "password": "a long password"})["token"]


def upgraded(path, reply):
    """What an earlier program's reply should have become."""
    if path == "/notes":
        return {**reply, "notes": [{"scouts": [], **note} for note in reply["notes"]]}
    if path == "/map":
        return without_doubtful_needle({"hazards": [], **reply})
    return reply


def without_doubtful_needle(drawn):
    """One saved map has the needle on just two bearings. Its ellipse now reaches over 300 m."""
    error = {"major": 297, "minor": 37, "bearing": 124.1}
    needle = {"landmark": "needle", "x": 3032, "y": 1330, "error": error, "bearings": 2}
    if needle not in drawn["landmarks"]:
        return drawn
    unplaced = drawn["unplaced"] + [{"landmark": "needle", "bearings": 2}]
    return {
        **drawn,
        "landmarks": [it for it in drawn["landmarks"] if it != needle],
        "unplaced": sorted(unplaced, key=lambda it: it["landmark"]),
    }


def check(shown):
    valley = "/valleys/" + shown["valley"]["id"]
    assert call(sign_in("/login", "hal"), valley) == {**shown["valley"], "takes_newcomers": True}
    for name, replies in shown["replies"].items():
        token = sign_in("/login", name)
        for path, reply in replies.items():
            assert call(token, valley + path) == upgraded(path, reply), (name, path)

    joined = call(sign_in("/join", "cy"), valley + "/mapmakers", {"invitation": shown["valley"]["invitation"]})
    assert joined["mapmakers"] == ["ann", "bo", "cy"]

    legs = [{"bearing": bearing, "metres": 500} for bearing in (0, 90, 180, 270)]
    walked = call(sign_in("/login", "ann"), valley + "/walks", {"from": "beacon_hill", "legs": legs})
    assert any(note["scouts"] for note in walked["notes"])


def check_handed_over(shown):
    """Ida is the host, until she hands the valley back."""
    valley = "/valleys/" + shown["valley"]["id"]
    hal, ida = sign_in("/login", "hal"), sign_in("/login", "Ida")
    assert refusal(hal, valley + "/mapmakers", {"invitation": shown["valley"]["invitation"]}) == (409, "was_host")
    assert call(ida, valley + "/host", {"to": "hal"}) == {"host": "hal"}
    assert refusal(ida, valley + "/nightfall", {"day": 3}) == (404, "not_found")
    call(hal, valley + "/nightfall", {"day": 3})


@contextlib.contextmanager
def serving(folder):
    """Runs the server with a hosting key, and then kills it."""
    env = {**os.environ, "HOSTING_KEY": "open sesame"}
    server = subprocess.Popen([env["PROGRAM"]], cwd=folder, env=env, stdout=subprocess.PIPE, stderr=subprocess.DEVNULL)
    try:
        assert server.stdout.readline(), "the server didn't start"
        yield
    finally:
        server.kill()
        server.wait()


os.umask(0o077)
for saved in ["mid_season", "unscouted", "one_host"]:
    zipfile.ZipFile(pathlib.Path(__file__).parent / f"saved/{saved}.zip").extractall(saved)
    shown = json.loads(pathlib.Path(saved, "shown.json").read_text())
    with serving(saved):
        check(shown)
        sign_in("/join", "Ida")
        call(sign_in("/login", "hal"), f"/valleys/{shown['valley']['id']}/host", {"to": "Ida"})
    with serving(saved):
        check_handed_over(shown)
