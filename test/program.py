"""Runs the built program for the other scripts, and decodes its pictures with Python's zlib."""
import os
import struct
import subprocess
import zlib


def command_for(lines, *arguments):
    """Saves a budget, and returns the command that draws it."""
    with open("budget.txt", "w") as file:
        file.write("\n".join(lines))
    return [os.environ["PROGRAM"], "budget.txt", *arguments]


def draw(lines, *options):
    """Returns the report, and the picture's rows as they're filtered."""
    report = subprocess.check_output(command_for(lines, "picture.png", *options), text=True)
    with open("picture.png", "rb") as file:
        assert file.read(8) == b"\x89PNG\r\n\x1a\n"
        chunks = []
        while size := file.read(4):
            chunks.append(file.read(4 + int.from_bytes(size, "big")))
            assert zlib.crc32(chunks[-1]) == int.from_bytes(file.read(4), "big")

    assert chunks[0][:4] == b"IHDR" and chunks[-1] == b"IEND"
    width, height = struct.unpack(">II", chunks[0][4:12])
    data = zlib.decompress(b"".join(chunk[4:] for chunk in chunks[1:-1]))
    stride = 3 * width + 1
    assert len(data) == stride * height
    return report, [data[at:at + stride] for at in range(0, len(data), stride)]


def run_tests(names):
    for name, test in list(names.items()):
        if name.startswith("test_"):
            test()
