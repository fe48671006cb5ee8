#!/usr/bin/env python3
"""Plays the largest season that the limits allow against the built server, and then kills it."""
import math
import random
import time
from concurrent.futures import ThreadPoolExecutor

from harness import call, serving, sign_in, slowest

PLAYERS, DAYS = 16, 100


def numbers_held(token, valley):
    numbers, after = [], 0
    while after is not None:
        page = call(token, "GET", f"{valley}/notes?limit=1000&after={after}")
        numbers += [note["number"] for note in page["notes"]]
        after = page.get("next")
    return numbers


def play():
    """Returns the valley's path, the host's token and the mapmakers', on the last day."""
    host = sign_in("/join", "host")
    opened = call(host, "POST", "/valleys", {"name": "Far", "days": DAYS})
    valley = "/valleys/" + opened["id"]
    players = [sign_in("/join", f"player{i}") for i in range(PLAYERS)]
    for player in players:
        call(player, "POST", valley + "/mapmakers", {"invitation": opened["invitation"]})

    rng = random.Random(1)
    for day in range(1, DAYS + 1):
        for player in players:
            starts = ["beacon_hill", "crown_hill"]
            if 4 < day <= 20:
                starts = [it["landmark"] for it in call(player, "GET", valley + "/map")["landmarks"]]
            legs = [{"bearing": rng.randrange(3600) / 10, "metres": 500} for _ in range(4)]
            call(player, "POST", valley + "/walks", {"from": rng.choice(starts), "legs": legs})
        if day < DAYS:
            call(host, "POST", valley + "/nightfall", {"day": day})
    return valley, host, players


def trade(valley, maker, taker, taker_name):
    """Trades everything that one holds for everything that the other does."""
    offer = {"to": taker_name, "gives": numbers_held(maker, valley), "wants": numbers_held(taker, valley)}
    made = call(maker, "POST", valley + "/offers", offer)
    return call(taker, "POST", f"{valley}/offers/{made['id']}/accept")


def timed(token, path):
    """Returns the reply to a GET, and the seconds that the quickest of three tries took."""
    seconds = []
    for _ in range(3):
        began = time.monotonic()
        reply = call(token, "GET", path)
        seconds.append(time.monotonic() - began)
    return reply, min(seconds)


def check_plans(valley, player):
    """A plan is a check of its own waypoints, and takes at most a second longer than the map."""
    drawn, map_seconds = timed(player, valley + "/map")
    assert drawn["hazards"]
    for placed in drawn["landmarks"][::4]:
        ends = "from=crown_hill&to=" + placed["landmark"]
        planned, seconds = timed(player, f"{valley}/plan?{ends}")
        assert seconds <= map_seconds + 1, (seconds, map_seconds)
        via = ",".join(f"{it['x']},{it['y']}" for it in planned["via"])
        assert call(player, "GET", f"{valley}/check?{ends}&via={via}") == planned

    with ThreadPoolExecutor(PLAYERS) as pool:
        assert all(pool.map(lambda _: call(player, "GET", f"{valley}/plan?{ends}") == planned, range(PLAYERS)))


def check(valley, host, players):
    """Gathers every note into one map, tries it, and returns it."""
    for i in range(1, PLAYERS):
        trade(valley, players[0], players[i], f"player{i}")
    assert len(numbers_held(players[0], valley)) == PLAYERS * DAYS * 5
    drawn = call(players[0], "GET", valley + "/map")

    # A new host takes over, and every note comes back. Neither changes the map.
    heir = sign_in("/join", "heir")
    assert call(host, "POST", valley + "/host", {"to": "heir"}) == {"host": "heir"}
    host = heir
    assert trade(valley, players[-1], players[0], "player0")["new_notes"] == []
    assert call(players[0], "GET", valley + "/map") == drawn

    # The largest map can be drawn for everyone at once.
    with ThreadPoolExecutor(PLAYERS) as pool:
        assert all(pool.map(lambda _: call(players[0], "GET", valley + "/map") == drawn, range(2 * PLAYERS)))

    # The ground is different in each run, so this allows four times the stated error.
    truth = {it["landmark"]: it for it in call(host, "GET", valley + "/ground")["landmarks"]}
    assert len(drawn["landmarks"]) > 12
    for placed in drawn["landmarks"]:
        real = truth[placed["landmark"]]
        off = math.hypot(placed["x"] - real["x"], placed["y"] - real["y"])
        assert off <= 4 * placed["error"]["major"], (placed, real)

    check_plans(valley, players[0])
    goal = drawn["landmarks"][2]["landmark"]
    call(host, "POST", valley + "/commissions", {"destination": goal})
    corners = [{"x": 3999 * (i % 2), "y": 3999 * (i % 2)} for i in range(12)]
    trail = {"from": "crown_hill", "via": corners}
    via = ",".join(f"{it['x']},{it['y']}" for it in corners)
    checked = call(players[0], "GET", f"{valley}/check?from=crown_hill&to={goal}&via={via}")
    published = call(players[0], "POST", f"{valley}/commissions/{goal}/trails", trail)
    assert published["legs"] == checked["legs"]
    hikers = published["hikers"]
    assert hikers["arrived"] + hikers["lost"] + sum(it["hikers"] for it in hikers["halted"]) == 20
    assert call(host, "POST", valley + "/nightfall", {"day": DAYS})["is_over"]
    assert len(call(host, "GET", valley + "/standings")["standings"]) == PLAYERS
    return drawn


with serving():
    valley, host, players = play()
    drawn = check(valley, host, players)

with serving() as server:
    assert call(players[0], "GET", valley + "/map") == drawn, "the map is lost"
    server.terminate()
    assert server.wait(20) == 0, "the server didn't stop cleanly"

for (method, route), seconds in sorted(slowest.items()):
    print(f"{method} {route}: at most {seconds * 1000:.0f} ms")
