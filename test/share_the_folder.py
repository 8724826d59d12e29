#!/usr/bin/env python3
"""Checks on a real disk that saving pages doesn't change who may use an existing folder."""
import errno
import itertools
import os
import struct
import subprocess
from pathlib import Path

ACL = "system.posix_acl_access"

# Root can give a folder to any group, and other users only to their own.
GROUPS = sorted({os.getegid(), 100 if os.geteuid() == 0 else max([os.getegid(), *os.getgroups()])})


def make_folder(path, mode, group):
    path.mkdir()
    os.chown(path, -1, group)
    path.chmod(mode)
    return path


def sharing_of(path):
    stat = path.stat()
    acl = os.getxattr(path, ACL) if ACL in os.listxattr(path) else None
    return oct(stat.st_mode), stat.st_uid, stat.st_gid, acl


def check(folder, name, start="."):
    before = sharing_of(folder)
    subprocess.run([os.environ["PROGRAM"], "2x2x2", "-s1", "--pages", name], cwd=start, check=True)
    assert sharing_of(folder) == before, f"{folder} was {before}, and is {sharing_of(folder)}"

    pages = list(folder.iterdir())
    (folder / "other").touch()
    assert list(map(sharing_of, pages)) == [sharing_of(folder / "other")] * 2


MODES = [0o2770, 0o700, 0o750, 0o775, 0o1777, 0o2700, 0o3775, 0o7777]
cases = itertools.product([0o022, 0o077, 0o002], [0o755, 0o2775], MODES, GROUPS)
for index, (umask, top_mode, mode, group) in enumerate(cases):
    os.umask(umask)
    top = make_folder(Path(f"top{index}"), top_mode, GROUPS[-1])
    check(make_folder(top / "club", mode, group), top / "club")

os.symlink("linked", "link")
for real, name, start in [
    ("slash", "slash/", "."), ("dot", "dot/.", "."), ("linked", "link", "."), ("here", ".", "here"),
    ("caf\udce9", "caf\udce9", "."), ("w" * 238, "w" * 238, "."),
]:
    check(make_folder(Path(real), 0o2770, GROUPS[-1]), name, start)

# A killed run left its hidden folder, and someone has since opened that up to others.
os.umask(0o022)
os.makedirs(".partial-tree-of-again/.partial-tree-1")
Path(".partial-tree-of-again/.partial-tree-lock").touch()
check(make_folder(Path("again"), 0o2770, GROUPS[-1]), "again")

# With a longer name it can't be done, so the folder stays as it was.
refused = make_folder(Path("w" * 239), 0o2770, GROUPS[-1])
before = sharing_of(refused), refused.stat().st_ino
run = subprocess.run([os.environ["PROGRAM"], "--pages", refused], capture_output=True, text=True)
assert run.returncode == 3 and "can't keep its group and mode: its name is too long" in run.stderr
assert (sharing_of(refused), refused.stat().st_ino) == before and not os.listdir(refused)

# This access list lets in one other user, and keeps out the group, though the mode reads as 770.
listed = make_folder(Path("listed"), 0o700, GROUPS[-1])
entries = [(1, 7, -1), (2, 7, 1234), (4, 0, -1), (16, 7, -1), (32, 0, -1)]
try:
    os.setxattr(listed, ACL, struct.pack("<I" + "HHi" * 5, 2, *itertools.chain(*entries)))
except OSError as error:
    assert error.errno == errno.ENOTSUP
else:
    check(listed, listed)
