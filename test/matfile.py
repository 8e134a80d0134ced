"""Writes and reads recordings from FORMAT.md alone, so that the scripts don't rely on the program."""
import zlib


def numbers(*values):
    out = bytearray()
    for value in values:
        while value >= 128:
            out.append(value & 127 | 128)
            value >>= 7
        out.append(value)
    return bytes(out)


def write(path, mat, moments, full_every=100):
    """mat is (columns, rows, cell_mm, noise), and each moment is (time, {cell number: pressure})."""
    out = bytearray(b"STEP\1" + numbers(*mat))
    cell_count = mat[0] * mat[1]
    before = {}
    for i, (time, now) in enumerate(moments):
        if i % full_every == 0:
            out += numbers(1, time, cell_count, *(now.get(n, 0) for n in range(cell_count)))
        else:
            changed = [n for n in sorted(before.keys() | now.keys()) if before.get(n) != now.get(n)]
            out += numbers(2, time, len(changed), *(x for n in changed for x in (n, now.get(n, 0))))
        before = now
    out += numbers(0, 0, 0)  # The end of the frames, no marks and no index.
    with open(path, "wb") as file:
        file.write(out + zlib.crc32(out).to_bytes(4, "big"))


def read(path):
    """Returns the mat, and each frame as (time, whether it's full, every cell's pressure)."""
    with open(path, "rb") as file:
        data = file.read()
    assert data[:5] == b"STEP\1" and data[-4:] == zlib.crc32(data[:-4]).to_bytes(4, "big")
    rest = iter(data[5:-4])

    def number():
        byte = next(rest)
        return byte if byte < 128 else byte - 128 + 128 * number()

    mat = (number(), number(), number(), number())
    frames, pressures = [], None
    while kind := number():
        time, count = number(), number()
        if kind == 1:
            pressures = [number() for _ in range(count)]
        else:
            for _ in range(count):
                cell = number()
                pressures[cell] = number()
        frames.append((time, kind == 1, list(pressures)))
    return mat, frames
