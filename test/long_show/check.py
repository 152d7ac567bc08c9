"""Enters 300 episodes, 200 characters and 3,000 facts, and reads the guide back."""
import http.client
import json
import os
import socket
import subprocess
import sys
import tempfile
import time
import uuid
from datetime import datetime, timedelta, timezone

EMAIL, PASSWORD = "admin@example.com", "a-long-test-password"


class Client:
    def __init__(self, port):
        self.connection = http.client.HTTPConnection("127.0.0.1", port, timeout=30)
        self.headers = {"content-type": "application/json", "origin": f"http://127.0.0.1:{port}"}
        for _ in range(300):
            try:
                self.connection.connect()
                return
            except ConnectionRefusedError:
                time.sleep(0.1)
        sys.exit("The server didn't start.")

    def call(self, export, **arguments):
        headers = {**self.headers, "idempotency-key": uuid.uuid4().hex}
        self.connection.request("POST", f"/_calls/{export}", json.dumps(arguments), headers)
        reply = self.connection.getresponse()
        body = reply.read()
        assert reply.status < 300, (export, reply.status, body)
        if cookies := reply.headers.get_all("set-cookie"):
            self.headers["cookie"] = "; ".join(cookie.split(";")[0] for cookie in cookies)
        return json.loads(body or "null")


def write_show(client):
    """Each character gets 15 facts. The last disproves the first, and unmasks every other one."""
    look = {"creature": "cat", "color": "sky", "accessory": "nothing"}
    episodes = [
        client.call(
            "episodes/add",
            details={"season": 1, "number": n + 1, "title": f"Part {n}"},
            premiere="already_out",
            is_confirmed=True,
        )
        for n in range(300)
    ]
    cast = [client.call("cast/add", details={"name": f"Cat {n}", "look": look}) for n in range(200)]
    facts = []
    for n in range(3000):
        who, is_last = n % 200, n >= 2800
        facts.append(client.call("facts/add", details={
            "episode_id": episodes[n // 10],
            "character_id": cast[who],
            "text": f"Keeps marble#{n:04} in a biscuit tin, under the third step of the lighthouse.",
            "really_id": cast[who - 1] if is_last and who % 2 else None,
            "disproves": [facts[who]] if is_last else [],
        }))
    return episodes, cast


def episodes_of(line):
    return [it["id"] for it in [line["episode"], *line["also_in"]]]


def check(client):
    client.call("account/sign_in", email=EMAIL, password=PASSWORD)
    episodes, cast = write_show(client)
    client.call("checklist/set_all_seen", episode_ids=episodes, is_seen=True)
    cards = client.call("guide/search", typed="")
    assert [(card["fact_count"], card["crossed_out_count"]) for card in cards] == [(28, 2)] * 100

    began = time.monotonic()
    found = client.call("guide/search", typed="marble#1201")
    print(f"A search took {(time.monotonic() - began) * 1000:.0f} ms.")
    assert [card["lead"]["name"] for card in found] == ["Cat 0"]
    check_weekly_unmasking(client, episodes, cast)
    check_weekly_repeat(client, episodes)
    check_weekly_belief(client, episodes)
    check_schedule(client, episodes)


def check_weekly_unmasking(client, episodes, cast):
    """One mask shows another face in every episode, and only the last of them stands."""
    mask = client.call("cast/add", details={"name": "Phantom"})
    for n, episode in enumerate(episodes):
        client.call("facts/add", details={
            "episode_id": episode,
            "character_id": mask,
            "text": "The sheet comes off.",
            "really_id": cast[n % 200],
        })
    assert len(client.call("guide/search", typed="")) == 100

    entry = client.call("guide/entry", character_id=mask)
    assert [it["name"] for it in [entry["lead"], *entry["aliases"]]] == ["Cat 98", "Phantom", "Cat 99"]
    assert (len(entry["known"]["facts"]), len(entry["known"]["crossed_out"])) == (28 + 1, 2 + 200)
    assert sum(len(episodes_of(it["belief"])) for it in entry["known"]["crossed_out"]) == 2 + 299
    assert len(client.call("facts/about", character_id=mask)[-1]["disproves"]) == 298


def check_weekly_repeat(client, episodes):
    """Every episode repeats one unmasking, each way round in turn, and the last ticks just one."""
    names = [client.call("cast/add", details={"name": name}) for name in ["Shadow", "Ada"]]
    repeats = [
        client.call("facts/add", details={
            "episode_id": episode,
            "character_id": names[n % 2],
            "text": "The hood falls.",
            "really_id": names[1 - n % 2],
        })
        for n, episode in enumerate(episodes)
    ]
    client.call("facts/add", details={
        "episode_id": episodes[-1],
        "character_id": names[0],
        "text": "Isn't Ada.",
        "disproves": [repeats[150]],
    })
    entry = client.call("guide/entry", character_id=names[0])
    assert entry["aliases"] == []
    assert len(entry["known"]["facts"]) == 1
    crossed_out = entry["known"]["crossed_out"]
    assert [episodes_of(it["belief"]) for it in crossed_out] == [episodes[0::2], episodes[1::2]]
    assert [[one["id"] for one in it["disproved_in"]] for it in crossed_out] == [episodes[-1:]] * 2
    cards = client.call("guide/search", typed="hood")
    assert [(card["fact_count"], card["crossed_out_count"]) for card in cards] == [(0, 2), (1, 2)]
    twist = client.call("facts/about", character_id=names[0])[-1]
    assert (len(twist["disproves"]), len(twist["loose_ends"])) == (300, 299)


def check_weekly_belief(client, episodes):
    """Every episode repeats one belief of the greatest length, and the last but one ticks a copy."""
    hermit = client.call("cast/add", details={"name": "Hermit"})
    copies = [
        client.call("facts/add", details={
            "episode_id": episode,
            "character_id": hermit,
            "text": "жЖ"[n % 2] * 400,
        })
        for n, episode in enumerate(episodes)
    ]
    client.call("facts/add", details={
        "episode_id": episodes[-2],
        "character_id": hermit,
        "text": "Speaks at last.",
        "disproves": [copies[150]],
    })
    known = client.call("guide/entry", character_id=hermit)["known"]
    assert [episodes_of(it) for it in known["facts"]] == [episodes[-2:-1], episodes[-1:]]
    assert [episodes_of(it["belief"]) for it in known["crossed_out"]] == [episodes[:-1]]
    twist = client.call("facts/about", character_id=hermit)[-2]
    assert (len(twist["disproves"]), len(twist["loose_ends"])) == (299, 298)


def check_schedule(client, episodes):
    """Two thirds of the show hasn't aired in Peru, and a finale premieres by the real clock."""
    client.call("checklist/set_all_seen", episode_ids=episodes, is_seen=False)
    client.call("orders/add", name="Peru")
    peru = client.call("orders/list")[0]["order"]["id"]
    client.call("checklist/choose_order", order_id=peru)
    client.call(
        "orders/set_air_date",
        id=peru,
        episode_id=episodes[100],
        below_ids=episodes[101:],
        change={"was": "with_premiere", "now": "not_scheduled"},
    )
    assert client.call("checklist/catch_up", episode_ids=episodes) == episodes[:100]

    premiere = datetime.now(timezone.utc) + timedelta(seconds=2)
    finale = client.call(
        "episodes/add",
        details={"season": 2, "number": 1, "title": "Finale"},
        premiere={"at": premiere.isoformat()},
        is_confirmed=True,  # A slow machine may take until after the premiere.
    )
    while True:
        asked_at = datetime.now(timezone.utc)
        mine = client.call("checklist/mine")
        listed = [it["episode"]["id"] for it in mine["items"]]
        assert [it["episode"]["id"] for it in mine["awaited"]] == episodes[100:]
        if listed != episodes[:100]:
            break
        assert asked_at < premiere
        time.sleep(0.1)
    assert listed == episodes[:100] + [finale] and datetime.now(timezone.utc) >= premiere


def free_port():
    with socket.socket() as probe:
        probe.bind(("127.0.0.1", 0))
        return probe.getsockname()[1]


with tempfile.TemporaryDirectory() as folder:
    port = free_port()
    settings = {"PORT": str(port), "DATA": folder, "ADMIN_EMAIL": EMAIL, "ADMIN_PASSWORD": PASSWORD}
    server = subprocess.Popen([sys.argv[1]], env={**os.environ, **settings}, stderr=subprocess.DEVNULL)
    try:
        check(Client(port))
    finally:
        server.kill()
        server.wait()
