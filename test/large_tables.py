#!/usr/bin/env python3
"""One very long row, a deep nest of tables and a large RAR 5, behind a front page that refreshes
to https."""
import hashlib
import os
import struct
import zlib

from harness import OUT, RELEASE_MB, capture, described, mirror, page, rescue

CELLS = int(os.environ.get("CELLS", 2000))


def rar_header(*numbers):
    fields = b"".join(bytes(number >> shift & 127 | 128 for shift in range(0, 35, 7)) + b"\0" for number in numbers)
    sized = bytes([len(fields)]) + fields
    return struct.pack("<I", zlib.crc32(sized)) + sized


versions = [described(f"Version {number}") for number in range(CELLS)]
cells = [f"<td><a href=v{number}.zip>Get it</a><br>{hashlib.md5(body).hexdigest()}"
         for number, body in enumerate(versions)]
capture("/", "20030502", page("<meta http-equiv=refresh content='0;url=https://www.moth.example/'>"))
capture("/", "20030501", page("<h1>Moth</h1><a href=big.rar></a><table>" + "".join(cells[::2])
                              + "".join(f"<table>{cell}<td>" for cell in cells[1::2])))
mirror("", {f"v{number}.zip": body for number, body in enumerate(versions)})

rar = b"Rar!\x1a\7\1\0" + (rar_header(2, 2, 1000) + bytes(1000)) * (RELEASE_MB << 10) + rar_header(5, 0, 0)
capture("/big.rar", "20030502", rar[:-1])
capture("/big.rar", "20030501", rar)

printed = rescue(date="2003-05-02")
assert printed.endswith(" files saved, and 0 gaps.\n"), printed
site = OUT / "site/moth.example"
assert (site / "big.rar").read_bytes() == rar
assert [(site / f"v{number}.zip").read_bytes() for number in range(CELLS)] == versions
