#!/usr/bin/env python3
"""Plays on from a save far larger than a person would make, and checks that nothing is lost."""
import fcntl, itertools, json, os, pty, select, struct, subprocess, termios, time

SAVE = "saves/voyage-1.json"
ATTEMPTS = 5000


def play(steps):
    """Types each step's keys, waits for its text to be drawn, and then quits."""
    terminal, child_end = pty.openpty()
    fcntl.ioctl(child_end, termios.TIOCSWINSZ, struct.pack("HHHH", 24, 80, 0, 0))
    command = [os.environ["PROGRAM"], "--folder", "saves", "--voyage", "1"]
    child = subprocess.Popen(command, stdin=child_end, stdout=child_end, start_new_session=True)
    try:
        for keys, expected in steps:
            started, output = time.monotonic(), b""
            os.write(terminal, keys.encode())
            while expected.encode() not in output:
                assert time.monotonic() - started < 30, f"{expected!r} wasn't drawn: {output[-500:]}"
                if select.select([terminal], [], [], 1)[0]:
                    output += os.read(terminal, 65536)
            print(f"{time.monotonic() - started:.3f} s until {expected!r}")

        os.write(terminal, b"q")
        deadline = time.monotonic() + 30
        while child.poll() is None and time.monotonic() < deadline:
            if select.select([terminal], [], [], 0.05)[0]:
                os.read(terminal, 65536)
        assert child.poll() == 0
    finally:
        child.kill()


def load():
    with open(SAVE) as file:
        return json.load(file)


play([("", "ashore"), (" gclam\r", "clam"), ("sclam\r", "mimes")])

# Each added attempt is a different string of the beach's first word, with or without endings. The
# game refuses a save whose reactions aren't the ones that its words would get.
game = load()
attempt = game["journal"][-1]["tried"]
shell = attempt["words"][0]
odd_shell = {**shell, "endings": ["negative"]}
choices = [shell, odd_shell]
game["met"].append({"ending": "negative"})
for words in itertools.islice(itertools.product(choices, repeat=13), ATTEMPTS):
    confusion = {"odd_word": odd_shell} if odd_shell in words else "nonsense"
    reaction = {"confused": confusion}
    game["journal"].append({"tried": {**attempt, "words": words, "reaction": reaction}})
game["notes"] = "a long note é\n" * 10_000
with open(SAVE, "w") as file:
    json.dump(game, file)

play([
    ("", "Notebook"),
    ("c", f"{ATTEMPTS + 2:,} sentences"),
    (" ", "2 of 9 scenes"),
    ("n", "long note"),
    ("\x1b", "1 Beach"),
    ("s" + "clam " * 20 + "\r", "shrugs"),
])

after = load()
assert after["notes"] == game["notes"] and after["lexicon"] == game["lexicon"]
assert len(after["journal"]) == len(game["journal"]) + 2

# Watch the beach's other seven scenes, and ask "you give me what?" in this voyage's word order.
spellings = {json.dumps(piece): spelling for piece, spelling in game["lexicon"]["spellings"]}
question = "{} {}-{} {} {}-{}".format(*(spellings[json.dumps(piece)].lstrip("-") for piece in [
    {"stem": {"question": "what"}},
    {"stem": {"person": "speaker"}},
    {"ending": "other"},
    {"stem": {"person": "hearer"}},
    {"stem": {"verb": "give"}},
    {"ending": {"doer": "hearer"}},
]))
play([("", "Notebook"), (" " * 7, "answers:"), (f"s{question}\r", "understands")])

journal = load()["journal"]
assert len(journal) == len(after["journal"]) + 8
assert journal[-1]["tried"]["reaction"]["questioned"][1] == {"noun": "shell"}
play([("", "understands")])

# Cross out the question, the twenty clams and then a hundred more, and see that they stay gone.
play([("", "understands"), ("x" * 102 + "c", "sentences with")])
crossed = load()
assert sum("crossed_out" in entry for entry in crossed["journal"]) == 102
assert len(crossed["journal"]) == len(journal) and crossed["notes"] == game["notes"]

# With all the rest crossed out too, only the beach's scenes are left to compare.
crossed["journal"] = [
    {"crossed_out": entry["tried"]} if "tried" in entry else entry for entry in crossed["journal"]
]
with open(SAVE, "w") as file:
    json.dump(crossed, file)
play([("", "9 of 9 scenes"), ("xc", " 9 sentences with")])
assert load() == crossed
