#!/usr/bin/env python3
"""Starts the built game on far more calls than anyone will make, and times it."""
import fcntl, json, os, pty, random, select, struct, subprocess, termios, time

CALLS = 20_000
FILE = "state/reach-a-human-being/calls.json"

# A save can't have keys after the end of a call, so each trip ends back at the main menu, and 9*
# then makes the bank forget it.
TRIPS = ["21**", "2311", "143", "1221*", "312**", "311**", "31231", "412**", "5111*", "0322", "631"]
ENDINGS = ["", "211", "21332", "31233312", "1439385", "2313*123122*4303220"]

rng = random.Random(1)


def wander():
    keys = ""
    while len(keys) < 30:
        keys += rng.choice(["", "7", "8"]) + rng.choice(TRIPS) + "9*"
    return keys + rng.choice(ENDINGS)


calls = [{"errand": "pen", "dialled": wander()} for _ in range(CALLS)]
calls.append({"errand": "pen", "dialled": "132332"})
calls.append({"errand": "pen", "dialled": "*" * 100_000})
calls.append({"errand": "pen", "dialled": "*" * 100_000 + "2u" * 50_000 + "u" * 100_000})
os.makedirs(os.path.dirname(FILE), mode=0o700)
with open(FILE, "w") as file:
    json.dump({"edition": 1, "calls": calls}, file)

terminal, its_end = pty.openpty()
fcntl.ioctl(terminal, termios.TIOCSWINSZ, struct.pack("HHHH", 24, 80, 0, 0))
game = subprocess.Popen(
    [os.environ["PROGRAM"]],
    stdin=its_end,
    stdout=its_end,
    env={**os.environ, "XDG_STATE_HOME": os.path.abspath("state"), "TERM": "xterm"},
    start_new_session=True,
    preexec_fn=lambda: fcntl.ioctl(0, termios.TIOCSCTTY, 0),
)


def press(keys, expected, limit=1):
    started, output = time.monotonic(), b""
    os.write(terminal, keys)
    while expected not in output:
        assert select.select([terminal], [], [], 30)[0], f"it never showed {expected}"
        output += os.read(terminal, 65536)
    taken = time.monotonic() - started
    print(f"{keys} took {taken:.3f} s")
    assert taken < limit
    return output


try:
    assert b"other users" not in press(b"", b"Things", limit=30)
    press(b"\r", b"eventually")
    press(b"2", b"specially")
    press(b"u", b"eventually")
    press(b"2", b"specially")
    press(b"n", b"Notebook")
    press(b"\t", b"Route:")
    press(b"\t", b"vidence")

    # These keys have a second between them all.
    press(b"your local branch 2 cupboard doreen", b"oddity")
    press(b"\x15trolley\t", b"Imagine")
    press(b"\x1b", b"Dialled")
    press(b"ncupboard doreen\x1b[Z\r", b"speaking")
    press(b"q", b"\x1b[?1049l", limit=30)
    assert game.wait(30) == 0
finally:
    game.kill()

with open(FILE) as file:
    saved = json.load(file)["calls"]
assert saved[:-2] == calls and [call["dialled"] for call in saved[-2:]] == ["2u2", "132332"]
