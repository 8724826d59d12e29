#!/usr/bin/env python3
"""Gives a real shell the command that a run reports, and checks that it makes the same sheet."""
import os
import random
import re
import subprocess
import xml.etree.ElementTree as ElementTree

PROGRAM = os.environ["PROGRAM"]


def as_shown(text):
    """Returns the words of a <text> as a viewer shows them."""
    words = re.sub("[\t\n]", " ", "".join(text.itertext()))
    keeps_spaces = text.get("{http://www.w3.org/XML/1998/namespace}space") == "preserve"
    return words if keeps_spaces else re.sub(" +", " ", words)


def check(name):
    with open(name, "w") as plan:
        plan.write("##\n##\n\n##\n##\n")
    first = subprocess.run([PROGRAM, b"--plan=" + name, "-s", "1"], capture_output=True, check=True)
    texts = map(as_shown, ElementTree.fromstring(first.stdout).findall(".//{*}text"))
    [on_sheet] = [text for text in texts if text.startswith("cubecut ")]
    on_screen = first.stderr.decode().rpartition(": cut ")[0]
    for command in on_sheet, on_screen:
        script = f'cubecut() {{ "$PROGRAM" "$@"; }}; {command}'
        again = subprocess.run(["bash", "-c", script.encode()], capture_output=True)
        assert again.stdout == first.stdout, f"for {name}, {command!r} gave {again.stderr}"
    assert first.stderr.count(b"\n") == 1, f"the report for {name} isn't one line"
    os.remove(name)


for name in b"-porch", b"front  porch", b"caf\xe9":
    check(name)

# Any name that a file can have will do. These have each byte, and the characters that a terminal,
# XML or the program's own spelling of names treats specially, first alone and then mixed.
fragments = [bytes([byte]) for byte in range(1, 256) if byte != ord("/")]
fragments += [char.encode() for char in "é木\x85\xa0\u2028\u202e\ufffd\ufffe\uffff\U0010fee9"]
for fragment in fragments:
    check(fragment + b"a")

rng = random.Random(1)
awkward = [b"'", b"\\", b" ", b"-", b"\n"]
for _ in range(50):
    check(b"".join(rng.choice(rng.choice([fragments, awkward])) for _ in range(rng.randint(3, 60))))
