"""Reads the lines and shapes that a PDF from Chromium paints, leaving out its text."""
import collections
import re
import zlib

# The edges are in points. `kind` is "line" for any outline, or else "fill".
Shape = collections.namedtuple("Shape", "kind left right bottom top color opacity is_tilted")


def read_pages(pdf):
    """Gives each page's shapes, in the order that they're painted."""

    def body(number):
        return pdf[pdf.index(b"\n%s 0 obj" % number):]

    opacities = {}
    for name, number in re.findall(rb"/(G\d+) (\d+) 0 R", pdf):
        opacities[name.decode()] = float(re.search(rb"/ca ([\d.]+)", body(number))[1])
    streams = [body(number).split(b"stream\n", 1)[1] for number in re.findall(rb"/Contents (\d+) 0 R", pdf)]
    return [list(read_shapes(zlib.decompressobj().decompress(it).decode(), opacities)) for it in streams]


def read_shapes(content, opacities):
    matrix, color, opacity, saved, points = (1, 0, 0, 1, 0, 0), None, 1, [], []
    for *operands, operator in map(str.split, content.splitlines()):
        a, b, c, d, e, f = matrix
        if operator == "q":
            saved.append((matrix, color, opacity))
        elif operator == "Q":
            matrix, color, opacity = saved.pop()
        elif operator == "cm":
            g, h, i, j, x, y = map(float, operands)
            matrix = (g * a + h * c, g * b + h * d, i * a + j * c, i * b + j * d, x * a + y * c + e, x * b + y * d + f)
        elif operator == "rg":
            color = tuple(map(float, operands[-3:]))
        elif operator == "gs":
            opacity = opacities[operands[0][1:]]
        elif operator in ("m", "l", "c"):
            points.append(tuple(map(float, operands[-2:])))
        elif operator == "re":
            x, y, width, height = map(float, operands)
            points += [(x, y), (x + width, y + height)]
        elif operator in ("S", "f", "f*", "n"):
            xs, ys = [x * a + y * c + e for x, y in points], [x * b + y * d + f for x, y in points]
            if operator != "n":
                kind = "line" if operator == "S" else "fill"
                yield Shape(kind, min(xs), max(xs), min(ys), max(ys), color, opacity, b != 0)
            points = []
