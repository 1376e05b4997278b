#!/usr/bin/env python3
# Flips each bit of a built run's interval and limits, in its memory. Some of those flips break a
# type, so no test in Stet can make them. It needs Linux, and takes a minute or two.
import struct
import subprocess
import tempfile

SIXTEENS = struct.pack("<4q", 16, 16, 16, 16)
RIGHT_ENDS = ["damaged_memory", "probably prime after 622 checks"]


def flip_in_each_pace(pid, bit):
    found = 0
    with open(f"/proc/{pid}/maps") as maps, open(f"/proc/{pid}/mem", "r+b", 0) as memory:
        for line in maps:
            span, access = line.split()[:2]
            start, end = (int(address, 16) for address in span.split("-"))
            if not access.startswith("rw") or end - start > 1 << 26:
                continue
            memory.seek(start)
            contents = memory.read(end - start)
            at = contents.find(SIXTEENS)
            while at >= 0:
                memory.seek(start + at + bit // 8)
                memory.write(bytes([contents[at + bit // 8] ^ (1 << bit % 8)]))
                found += 1
                at = contents.find(SIXTEENS, at + len(SIXTEENS))
    assert found, "the pace wasn't found"


with tempfile.TemporaryDirectory() as folder:
    subprocess.run(["stet", "build", "slow/paused.stet", "-o", f"{folder}/paused"], check=True)
    for bit in range(8 * len(SIXTEENS)):
        run = subprocess.Popen([f"{folder}/paused"], stdout=subprocess.PIPE, text=True)
        try:
            assert run.stdout.readline() == "paused\n"
            flip_in_each_pace(run.pid, bit)
            end = run.communicate(timeout=10)[0].strip()
        finally:
            run.kill()
        assert end in RIGHT_ENDS, f"flipping bit {bit} ended with {end!r}"
print("right: each flipped bit in the interval and the limits")
