#!/usr/bin/env python3
"""Fills a server that has little memory. It has to refuse what's new, and carry on."""
import os
import subprocess
import sys
import tempfile

sys.path.insert(0, os.path.join(os.path.dirname(os.path.abspath(__file__)), "..", "demo"))
from player import Link, Player, Refused

SERVER = ("127.0.0.1", int(os.environ["PORT"]))
HOUR = 3_600_000


class RecordingLink(Link):
    """Keeps the latest request of each type that was carried out."""

    def __init__(self, *arguments):
        super().__init__(*arguments)
        self.carried_out = {}

    def ask(self, request):
        reply = super().ask(request)
        self.carried_out[request["type"]] = request
        return reply


def refusal_of(request):
    try:
        request()
    except Refused as refusal:
        return str(refusal)


def fill(players, text):
    """Seats viewers, 16 to a party, and has each say 500 things. It ends when one is refused."""
    for i in range(1000):
        link = RecordingLink(SERVER, f"127.1.{i // 250}.{i % 250 + 1}")
        players.append(Player(link, "Ann", HOUR, party=players[-1].party if i % 16 else None))
        for _ in range(500):
            players[-1].ask("react", position=0, text=text)
        # On a slow machine, the first would otherwise lose their seats before the server is full.
        if i % 16 == 15:
            for player in players:
                player.got = []
                player.report()


def parties_go_on_when_memory_is_full(text):
    players = []
    assert refusal_of(lambda: fill(players, text)) == "server_full"
    assert len(players) > 16, "there's room for at least one full party"

    # Acknowledging takes memory too, and nobody has done it yet.
    for player in players:
        for _ in range(3):
            assert player.report()["group"] == "paused"
    assert all(player.reactions for player in players[:16])

    first, last = players[0], players[-1]
    assert refusal_of(lambda: Player(Link(SERVER), "Bob", HOUR)) == "server_full"
    assert refusal_of(lambda: Player(Link(SERVER), "Bob", HOUR, party=last.party)) == "server_full"
    assert refusal_of(lambda: last.ask("react", position=0, text=text)) == "server_full"

    # Their replies might have been lost, and repeating them adds nothing.
    assert first.link.ask(first.link.carried_out["react"])["type"] == "done"
    assert first.link.ask(first.link.carried_out["join"])["token"] == first.token

    for line in ["play", "pause", "seek 100", "skip -10"]:
        first.command(line)
    assert first.report()["moment"] == 90_000
    for player in players:
        player.ask("leave")


for text in ["!", "x" * 280]:
    with tempfile.TemporaryFile("w+") as log:
        server = subprocess.Popen([os.environ["PROGRAM"], "--listen", "%s:%d" % SERVER],
                                  env={**os.environ, "STET_MEMORY": "16M"},
                                  stdout=subprocess.PIPE, stderr=log, text=True)
        try:
            assert server.stdout.readline().startswith("listening on")
            parties_go_on_when_memory_is_full(text)
            server.terminate()
            assert server.wait(timeout=10) == 0, server.returncode
        finally:
            server.kill()

        # A request that ran out of memory would be logged. The runtime's early warning is expected.
        log.seek(0)
        problems = [line for line in log if not line.startswith("memory: ")]
        assert not problems, problems[:10]
