#!/usr/bin/env python3
"""Plays against the built server, over real sockets and by the real clock."""
import os
import resource
import socket
import subprocess
import tarfile
import time
from concurrent.futures import ThreadPoolExecutor

PORT = int(os.environ["PORT"])
MAX_PLAYERS = 1000


def start_server(data="data"):
    server = subprocess.Popen(
        [os.environ["PROGRAM"], "--listen", f"127.0.0.1:{PORT}", "--data", data],
        stdout=subprocess.PIPE,
    )
    assert server.stdout.readline().startswith(b"listening on")
    return server


class Player:
    def __init__(self, name):
        self.name = name
        self.socket = socket.create_connection(("127.0.0.1", PORT), timeout=60)
        self.lines = self.socket.makefile(encoding="utf-8")
        self.send(name)
        self.wait_for(f"Hello, {name}.")

    def send(self, line):
        self.socket.sendall(line.encode() + b"\n")

    def wait_for(self, *texts):
        """Returns the next line that has one of the texts."""
        for line in self.lines:
            if any(text in line for text in texts):
                return line
        raise AssertionError(f"{self.name} was never told {texts}")


def deliver_the_bakers_piano():
    ann, bo = Player("ann"), Player("bo")
    for player, grip in [(ann, 1), (bo, 3)]:
        player.send(f"join movers\nhold {grip}")
        player.wait_for(f"{player.name} takes hold")

    def both(first, second):
        """Returns the line that says how the calls turned out."""
        ann.send(first)
        bo.wait_for("Waiting for bo.")
        bo.send(second)
        return bo.wait_for("The piano ", "STUCK", "can't", "tram isn't in")

    def carry(route):
        for first, second in route:
            outcome = both(first, second)
            assert outcome.startswith("The piano "), outcome

    def rest():
        bo.send("rest\nrest")
        for _ in range(2):
            bo.wait_for("calls a rest")

    carry([("pull 12", "push 12"), ("pull ne", "push ne")])
    carry([("push n", "brace"), ("push nw", "push se")])
    rest()
    carry([("pull 8", "push 8"), ("push w 3", "push w 3")])
    carry([("push w", "brace"), ("push sw", "brace"), ("push e", "push e")])
    rest()
    carry([("push n 4", "push n 4")])
    if "tram isn't in" in both("push n", "push n"):
        bo.wait_for("Ding ding!")
        assert "aboard the tram" in both("push n", "push n")
    bo.wait_for("is in the book")


def fill_the_town():
    """As many players as fit each move the largest piano, with every grip taken, at once."""
    players = [Player(f"p{i}") for i in range(MAX_PLAYERS)]
    with socket.create_connection(("127.0.0.1", PORT), timeout=60) as late:
        assert late.makefile().readline() == "The town is full. Try again later.\n"

    hires = "".join(f"hire {grip}\n" for grip in range(2, 7))
    began = time.monotonic()
    for player in players:
        player.send(f"join {player.name}\norder 4\nhold 1\n{hires}pull 20\ncrews\nsay {'x' * 390}")
    for player in players:
        player.wait_for("STUCK")
        player.wait_for("says: x")
    print(f"{MAX_PLAYERS} players were served in {time.monotonic() - began:.1f} s")
    return players


def take_the_moves_back(players):
    """They all take their run back at once."""
    began = time.monotonic()
    for player in players:
        player.send("back")
    for player in players:
        player.wait_for(f"{player.name} takes the last move back.")
        player.wait_for("on the ground")
    print(f"{len(players)} moves were taken back in {time.monotonic() - began:.1f} s")


def ask_the_foreman(players):
    """They all want a hint at once, on every street, and none of those has been charted."""
    for index, player in enumerate(players):
        player.send(f"order {index % 100 + 1} anyway")
    for player in players:
        player.wait_for("Beat 0:")

    began = time.monotonic()
    for player in players:
        player.send("hint")
    for player in players:
        player.wait_for("The foreman says: ")
    print(f"{len(players)} hints were given in {time.monotonic() - began:.1f} s")


def paste_orders_during_the_first_hint():
    """The server is new, so ann's hint has to wait, while her crewmates make a lot of news."""
    crew = ann, bo, cy = [Player(name) for name in ["ann", "bo", "cy"]]
    for player in crew:
        player.send("join movers")
        player.wait_for("Take a grip")

    def read_the_news(player):
        news = [player.wait_for("sends for another", "The foreman says: ") for _ in range(121)]
        assert sum("The foreman says: " in line for line in news) == 1
        player.send("tram")
        player.wait_for("It comes every")

    with ThreadPoolExecutor(len(crew)) as pool:
        readers = [pool.submit(read_the_news, player) for player in crew]
        ann.send("hint")
        for player in [bo, cy]:
            player.send("\n".join(["order 40"] * 60))
        for reader in readers:
            reader.result()


def read_the_old_book():
    """The program saved these two deliveries when it had four orders, and no foreman."""
    baker = "  Cobblers' Lane   26 beats  movers (ann)  2027-01-07\n"
    mayor = "  Fountain Square  56 beats  rivals (bo)  2027-01-07\n"
    reader = Player("reader")
    reader.send("records\nrecords 1\nrecords 4")
    reader.wait_for("2 pianos delivered. The best:")
    expected = [baker, "The latest:\n", mayor, baker, "The best:\n", baker, "The best:\n", mayor]
    assert [reader.lines.readline() for _ in expected] == expected


_, most_files = resource.getrlimit(resource.RLIMIT_NOFILE)
resource.setrlimit(resource.RLIMIT_NOFILE, (min(most_files, 4096), most_files))

server = start_server()
try:
    deliver_the_bakers_piano()
    server.kill()
    server.wait()

    server = start_server()
    players = fill_the_town()
    players[0].send("records")
    players[0].wait_for("1 piano delivered.")
    assert "movers (ann, bo)" in players[0].wait_for("Cobblers' Lane")
    take_the_moves_back(players)
    ask_the_foreman(players)

    server.terminate()
    players[0].wait_for("The server is shutting down.")
    assert server.wait(10) == 0

    with tarfile.open(os.path.join(os.path.dirname(__file__), "old-book.tar.gz")) as book:
        book.extractall("old-book")
    server = start_server("old-book")
    read_the_old_book()
    paste_orders_during_the_first_hint()
finally:
    server.kill()
