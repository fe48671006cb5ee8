#!/usr/bin/env python3
"""Starts the built server on valleys that earlier programs saved.

saved/mid_season.zip is from before hosts could close a valley, saved/unscouted.zip from before
scouts, and saved/one_host.zip from before handovers. Each has the data folder that its program left
on day 3, after walks, a trade and an award. Its shown.json has what that program then replied.
"""
import json
import os
import pathlib
import zipfile

from harness import call, serving, sign_in


def upgraded(path, reply):
    """What an earlier program's reply should have become."""
    if path == "/notes":
        return {**reply, "notes": [{"scouts": [], **note} for note in reply["notes"]]}
    if path == "/map":
        return {"hazards": [], **reply}
    return reply


def unplace_doubtful_needle(drawn):
    """This map has the needle on just two bearings. Its ellipse now reaches over 300 m."""
    error = {"major": 297, "minor": 37, "bearing": 124.1}
    drawn["landmarks"].remove({"landmark": "needle", "x": 3032, "y": 1330, "error": error, "bearings": 2})
    drawn["unplaced"].append({"landmark": "needle", "bearings": 2})
    drawn["unplaced"].sort(key=lambda it: it["landmark"])


def check(shown):
    valley = "/valleys/" + shown["valley"]["id"]
    assert call(sign_in("/login", "hal"), "GET", valley) == {**shown["valley"], "takes_newcomers": True}
    for name, replies in shown["replies"].items():
        token = sign_in("/login", name)
        for path, reply in replies.items():
            assert call(token, "GET", valley + path) == upgraded(path, reply), (name, path)

    joining = {"invitation": shown["valley"]["invitation"]}
    joined = call(sign_in("/join", "cy"), "POST", valley + "/mapmakers", joining)
    assert joined["mapmakers"] == ["ann", "bo", "cy"]

    legs = [{"bearing": bearing, "metres": 500} for bearing in (0, 90, 180, 270)]
    walked = call(sign_in("/login", "ann"), "POST", valley + "/walks", {"from": "beacon_hill", "legs": legs})
    assert any(note["scouts"] for note in walked["notes"])


def check_handed_over(shown):
    """Ida is the host, until she hands the valley back."""
    valley = "/valleys/" + shown["valley"]["id"]
    hal, ida = sign_in("/login", "hal"), sign_in("/login", "Ida")
    joining = {"invitation": shown["valley"]["invitation"]}
    assert call(hal, "POST", valley + "/mapmakers", joining, expect=[409])["error"] == "was_host"
    assert call(ida, "POST", valley + "/host", {"to": "hal"}) == {"host": "hal"}
    assert call(ida, "POST", valley + "/nightfall", {"day": 3}, expect=[404])["error"] == "not_found"
    call(hal, "POST", valley + "/nightfall", {"day": 3})


os.umask(0o077)
for saved in ["mid_season", "unscouted", "one_host"]:
    zipfile.ZipFile(pathlib.Path(__file__).parent / f"saved/{saved}.zip").extractall(saved)
    shown = json.loads(pathlib.Path(saved, "shown.json").read_text())
    if saved == "unscouted":
        unplace_doubtful_needle(shown["replies"]["bo"]["/map"])

    with serving(saved, HOSTING_KEY="open sesame"):
        check(shown)
        sign_in("/join", "Ida")
        call(sign_in("/login", "hal"), "POST", f"/valleys/{shown['valley']['id']}/host", {"to": "Ida"})
    with serving(saved, HOSTING_KEY="open sesame"):
        check_handed_over(shown)
