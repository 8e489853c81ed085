#!/usr/bin/env python3
# Does what a game would with the built program, $PROGRAM: cuts up the four sheets as the cues say,
# by README.md's numbers. That has to give exactly the film.
import os
import subprocess

PROGRAM = os.environ["PROGRAM"]
SHEET_HEADER = b"P6\n2608 4096\n255\n"


def cut(sheet, row, frame):
    assert 0 <= row < 20 and 0 <= frame < 12, f"there's no frame {frame} of row {row}"
    left, top = 208 + 200 * frame, 144 + 184 * row
    starts = [len(SHEET_HEADER) + 3 * (2608 * (top + y) + left) for y in range(176)]
    return [sheet[start : start + 3 * 192] for start in starts]


def check(seed, options):
    sheets = [subprocess.check_output([PROGRAM, seed, "--swaps", swaps]) for swaps in "0123"]
    command = [PROGRAM, seed, *options.split()]
    first, *lines = subprocess.check_output([*command, "--cues"], text=True).splitlines()
    count, width, height = map(int, first.split()[1::2])
    cues = {}
    for line in lines:
        picture, place, _, _, _, sheet, row, frame = line.split()
        cues[int(picture), int(place)] = int(sheet), int(row), int(frame)

    with subprocess.Popen(command, stdout=subprocess.PIPE) as film:
        for picture in range(count):
            frames = []
            for place in range(width // 192):
                sheet, row, frame = cues[picture, place]
                frames.append(cut(sheets[sheet], row, frame))
                cues.setdefault((picture + 1, place), (sheet, row, frame + 1))

            expected = b"P6\n%d %d\n255\n" % (width, height) + b"".join(map(b"".join, zip(*frames)))
            assert film.stdout.read(len(expected)) == expected, f"{options}: picture {picture}"

        assert film.stdout.read() == b"", f"{options}: the film is longer than its cues say"

    assert film.returncode == 0


check("-3", "--rush 310 --hurry 1 --swaps 2")
check("11", "--rush 1212121212 --hurry 0")
check("7", "--rush 0101 --hurry 1 --wear salmon,roe,omelette,mackerel")
check("7", "--rush 0123012312 --hurry 0 --wear " + ",".join(["roe", "salmon"] * 5))

# No film is larger than this one.
check("-9223372036854775808", "--rush 0123012312 --hurry 5 --swaps 3")
