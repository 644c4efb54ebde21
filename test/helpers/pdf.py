"""Reads the text of a PDF that Chromium has printed."""
import re
import zlib


class Sheet(str):
    """A sheet's text, with no spaces. `runs` has each piece of it, after its height above the paper's bottom edge, in pixels."""

    def __new__(cls, runs):
        sheet = super().__new__(cls, "".join(text for _, text in runs))
        sheet.runs = runs
        return sheet


def read_sheets(pdf):
    """Returns each sheet of a PDF from Chromium."""
    objects = {int(number): body for number, body in re.findall(rb"(?s)(\d+) 0 obj\n(.*?)\nendobj", pdf)}

    def follow(body, name):
        return objects[int(re.search(rb"/%s (\d+) 0 R" % name, body)[1])]

    def stream(body):
        head, data = body.split(b"stream\n", 1)
        return (zlib.decompressobj().decompress(data) if b"/FlateDecode" in head else data).decode("latin-1")

    def letters(font):
        table, found = stream(follow(font, b"ToUnicode")).split("endcodespacerange")[1], {}
        for first, last, text in re.findall(r"(?m)^<(\w+)>(?: <(\w+)>)? <(\w+)>$", table):
            *start, end = bytes.fromhex(text).decode("utf-16-be")
            for i, glyph in enumerate(range(int(first, 16), int(last or first, 16) + 1)):
                found[glyph] = "".join(start) + chr(ord(end) + i)
        return found

    def read(owner, contents, frame):
        runs, frames = [], [frame]  # Nothing is turned, so a frame is just a scale and a shift upward.
        for line in stream(contents).splitlines():
            scale, shift = frames[-1]
            match line.split():
                case ["q"]:
                    frames.append(frames[-1])
                case ["Q"]:
                    frames.pop()
                case [_, _, _, y_scale, _, y, "cm"]:
                    frames[-1] = (scale * float(y_scale), shift + scale * float(y))
                case [font, _, "Tf"]:
                    font_letters = letters(follow(owner, font[1:].encode()))
                case [*_, y, "Tm"]:
                    runs.append([round((shift + scale * float(y)) * 96 / 72), ""])
                case [*_, glyphs, "Tj"]:
                    runs[-1][1] += squeezed("".join(font_letters.get(int(it, 16), "") for it in re.findall(r"\w{4}", glyphs)))
                case [name, "Do"]:  # What's faded, as a disabled button is, is kept apart.
                    faded = follow(owner, name[1:].encode())
                    runs += read(faded, faded, frames[-1])
        return runs

    pages = [body for body in objects.values() if body.startswith(b"<</Type /Page\n")]
    return [Sheet(read(page, follow(page, b"Contents"), (1, 0))) for page in pages]


def squeezed(text):
    return "".join(text.split())
