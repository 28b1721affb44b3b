#!/usr/bin/env python3
"""Types into the built program, $PROGRAM, on a pseudo-terminal, and checks what it saves."""
import fcntl
import json
import os
import pty
import select
import shutil
import signal
import struct
import subprocess
import termios

PROGRAM = os.environ["PROGRAM"]


# No run may put a rescue file in the real home folder.
home = os.environ["HOME"] = os.path.abspath("home")
os.mkdir(home)


def type_into(file, keys, once_open=lambda: None, close_at=None, before_close=lambda: None, exit_code=0):
    """Runs the program to its end, and returns all that it wrote. The terminal is closed as soon as
    it shows `close_at`."""
    keyboard, terminal = pty.openpty()
    fcntl.ioctl(terminal, termios.TIOCSWINSZ, struct.pack("4H", 24, 80, 0, 0))
    program = subprocess.Popen([PROGRAM, file], stdin=terminal, stdout=terminal, stderr=terminal)
    os.close(terminal)
    output = b""
    try:
        while not (close_at and close_at.encode() in output) and select.select([keyboard], [], [], 30)[0]:
            try:
                chunk = os.read(keyboard, 65536)
            except OSError:
                break  # On Linux, this is how a read says that the terminal was closed.
            if not chunk:
                break
            output += chunk
            if keys and b"quit" in output:
                once_open()
                os.write(keyboard, keys.encode())
                keys = ""
        before_close()
        os.close(keyboard)
        assert program.wait(10) == exit_code, (program.returncode, output)
    finally:
        program.kill()
    return output.decode()


def printed(file):
    return subprocess.run([PROGRAM, "--print", file], capture_output=True, text=True, check=True).stdout


# A song is entered from nothing: two phrases, and two takes that are each good in one.
output = type_into("song.json", "aVerse\raChorus\rt\r93t\r38q")
assert "Total 15: 17 in ratings, less 2 for 1 splice" in output, output
assert sorted(os.listdir(".")) == ["home", "song.json"]

# The next run carries on from the file, and a held note takes the splice away.
type_into("song.json", "hq")
assert "Total 12: 12 in ratings, less 0 for 0 splices" in printed("song.json")
assert "Sing 1-2 in one go." in printed("song.json")

# Far more than any real session. Each take in turn is a 9 for five phrases, and the rest are 1s.
takes = [{"name": str(take + 1)} for take in range(100)]
phrases = [
    {"name": "la", "cells": [{"rating": 9 if take == at // 5 else 1} for take in range(100)]}
    for at in range(500)
]
with open("large.json", "w") as file:
    json.dump({"takes": takes, "phrases": phrases}, file)
assert "Total 4302: 4500 in ratings, less 198 for 99 splices" in printed("large.json")
assert "Total 4301" in type_into("large.json", "8q")
assert os.listdir(home) == []

# Without take 1, its five phrases are 1s from take 2. With every take muted, there's no comp.
shutil.copy("large.json", "muted.json")
assert "Total 4264" in type_into("muted.json", "Mq") and "\nMuted: 1\n" in printed("muted.json")
output = type_into("muted.json", "\x1b[CM" * 99 + "q")
assert "Muted: " + ", ".join(take["name"] for take in takes) in output, output[-1000:]
assert output.count("No unmuted take contains it.\r\n") == 500


def project_of(song):
    with open("backed.json", "w") as file:
        json.dump(song, file)
    return subprocess.run([PROGRAM, "--reaper", "backed.json"], capture_output=True, text=True, check=True).stdout


# With a rest before each phrase, each is a clip, and the splices are free.
project = project_of({
    "backing_tempo": 120,
    "takes": [dict(take, file="vox.wav") for take in takes],
    "phrases": [dict(phrase, rest=4) for phrase in phrases],
})
assert project.count("<ITEM") == 500 and "POSITION 2996.000" in project
assert "Total 4500" in printed("backed.json") and "Length 50:00.000" in printed("backed.json")

# One note is held through the longest phrases and rests, with the tempos as far apart as can be.
longest = {"name": "la", "beats": 10000, "rest": 10000, "is_held": True, "cells": [{"rating": 9}]}
for backing, own, length in [(1, 1000, "59999400000.000"), (1000, 1, "59999400.000")]:
    take = {"name": "1", "file": "vox.wav", "tempo": own}
    project = project_of({"backing_tempo": backing, "takes": [take], "phrases": [longest] * 50000})
    assert f"LENGTH {length}\n" in project, project

# Every Check line, for each of many clips. The take lacks every third phrase, and goes back for it.
# The next is timed through that one, and the one after has a start time that stretches it.
cells = [[{"cue": 0}, {"rating": 9, "cue": 0}], [{"rating": 9}, {}], [{"rating": 9, "cue": 60}, {}]]
with open("checks.json", "w") as file:
    json.dump({"takes": takes[:2], "phrases": [{"name": "la", "cells": row} for row in cells] * 17000}, file)
output = printed("checks.json")
assert output.count("Check take 1: phrase") == 16999 + 17000 and output.count("last 0:56.000.") == 17000
assert "phrase 50999 is timed through phrase 50998, which the take lacks." in output


def lose_folder(keys, **options):
    """Opens the large song, removes the folder that it's in, and then types."""
    os.mkdir("gone")
    shutil.copy("large.json", "gone")
    return type_into("gone/large.json", keys, once_open=lambda: shutil.rmtree("gone"), **options)


# A rating that can't be saved is rescued, whether the producer quits or closes the terminal.
rescues = os.path.join(home, "best-take-rescues")
assert os.path.join(rescues, "rescue-1.json") in lose_folder("7q", exit_code=1)
lose_folder("6", close_at="rescue-2.json", exit_code=-signal.SIGHUP)
assert sorted(os.listdir(rescues)) == ["rescue-1.json", "rescue-2.json"]
assert "Total 4300" in printed(os.path.join(rescues, "rescue-1.json"))
assert "Total 4299" in printed(os.path.join(rescues, "rescue-2.json"))

# So is one that was saved, if an older copy replaces the file just as the terminal is closed.
shutil.copy("large.json", "replaced.json")
type_into(
    "replaced.json",
    "5",
    close_at="[5]",
    before_close=lambda: shutil.copy("large.json", "replaced.json"),
    exit_code=-signal.SIGHUP,
)
assert "Total 4301" in printed("replaced.json")
assert "Total 4298" in printed(os.path.join(rescues, "rescue-3.json"))

del os.environ["HOME"]
output = lose_folder("7", close_at="no rescue file", exit_code=-signal.SIGHUP)
assert "no rescue file" in output, output[-1000:]
assert '{"title"' in lose_folder("7q", exit_code=1)
