#!/usr/bin/env python3
"""--identify on a large site, with many download scripts and ZIPs that are built to be slow."""
import os
import struct
import zlib

from harness import OUT, RELEASE_MB, capture, capture_news, described, mirror, page, release, rescue

SCRIPTS = int(os.environ.get("SCRIPTS", 500))
DESCRIPTIONS = int(os.environ.get("DESCRIPTIONS", 1000))


def forged(deflated, crc, size, copies=1):
    """A ZIP whose directory lists one file_id.diz this many times."""
    header = struct.pack("<3H4x3I2H", 20, 0, 8, crc, len(deflated), size, 11, 0)
    body = b"PK\3\4" + header + b"file_id.diz" + deflated
    directory = (b"PK\1\2\24\0" + header + bytes(14) + b"file_id.diz") * copies
    return body + directory + struct.pack("<4s4x2H2I2x", b"PK\5\6", copies, copies, len(directory), len(body))


megabyte, crc = b"Moth ".ljust(1 << 20), 0
for _ in range(1024):
    crc = zlib.crc32(megabyte, crc)
packer = zlib.compressobj(wbits=-15)
gigabyte = (packer.compress(megabyte) + packer.flush(zlib.Z_FULL_FLUSH)) * 1024 + packer.flush()

refused = {
    "bomb.zip": forged(gigabyte, crc, 1 << 30),
    "liar.zip": forged(gigabyte, zlib.crc32(b"Moth "), 5),
    "echo.zip": forged(b"\0\0\0\xff\xff" * 2_000_000 + b"\3\0", 0, 0, copies=65535),
}
dust = release(RELEASE_MB)
identified = {
    "sized.zip": dust + b"!" * (len(dust) % 256 == 0),
    "forged.zip": forged(zlib.compress(b"Moth")[2:-4], zlib.crc32(b"Moth"), 4),
    "many.zip": described(*[b"\xdb\x94 " * 21845] * DESCRIPTIONS, "Moth"),
} | {f"demo{number}.zip": described(f"Demo {number} by Moth") for number in range(SCRIPTS)}

mirror("2004/", refused | identified)
capture("/", "20030419", page("<h1>Moth</h1><a href='news.php?id=0&amp;all=1'>News</a>" + "".join(
    f"<p><a href=http://scene.example/dl.php?file={name}></a> {len(identified['sized.zip']):,} bytes"
    for name in refused | identified
)))
capture_news()

printed = rescue("--identify")
assert printed.endswith(f" 3 gaps.\nIdentified without a checksum: {len(identified)}\n"), printed
found = (OUT / "site/scene.example/dl.php").iterdir()
assert {file.name: file.read_bytes() for file in found} == identified
