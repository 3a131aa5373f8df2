# Makes photos for the scripts beside it.
import struct
import zlib

# PNG's numbers for gray and for RGB, by the bytes in a pixel.
COLOR_TYPES = {1: 0, 3: 2}


def filled_png(width, height, pixel):
    """Returns a PNG of one color. The pixel is a byte of gray, or three of red, green and blue."""
    header = struct.pack(">IIBBBBB", width, height, 8, COLOR_TYPES[len(pixel)], 0, 0, 0)
    rows = zlib.compress((b"\0" + pixel * width) * height)
    return b"\x89PNG\r\n\x1a\n" + b"".join(
        struct.pack(">I", len(chunk) - 4) + chunk + struct.pack(">I", zlib.crc32(chunk))
        for chunk in (b"IHDR" + header, b"IDAT" + rows, b"IEND")
    )
