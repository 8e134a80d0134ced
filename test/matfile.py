"""Writes and reads recordings from FORMAT.md alone, so that the scripts don't rely on the program."""
import zlib


def numbers(*values):
    out = bytearray()
    for value in values:
        while value >= 128:
            out.append(value & 127 | 128)
            value >>= 7
        out.append(value)
    return bytes(out)


def write(path, mat, moments, full_every=100):
    """mat is (columns, rows, cell_mm, noise), and each moment is (time, {cell number: pressure})."""
    out = bytearray(b"STEP\1" + numbers(*mat))
    cell_count = mat[0] * mat[1]
    before = {}
    for i, (time, now) in enumerate(moments):
        if i % full_every == 0:
            out += numbers(1, time, cell_count, *(now.get(n, 0) for n in range(cell_count)))
        else:
            changed = [n for n in sorted(before.keys() | now.keys()) if before.get(n) != now.get(n)]
            out += numbers(2, time, len(changed), *(x for n in changed for x in (n, now.get(n, 0))))
        before = now
    out += numbers(0, 0, 0)  # The end of the frames, no marks and no index.
    with open(path, "wb") as file:
        file.write(out + zlib.crc32(out).to_bytes(4, "big"))
