# Reads the text back from a PDF that Chromium has printed. It knows only the layout that Chromium
# writes, and not PDFs in general.
import re, zlib

# A numbered object, as in "7 0 obj", its body, and "endobj". Others refer to it as "7 0 R".
OBJECT = re.compile(r"(\d+) 0 obj\n(.*?)\nendobj", re.S)

# A sheet's name for one of its fonts, and that font's object, as in "/F4 7 0 R".
FONT = re.compile(r"(/F\d+) (\d+) 0 R")

# A line of a font's table. "<0024> <0041>" says that glyph 0x24 is "A", and "<0024> <0026> <0041>"
# that glyphs 0x24 to 0x26 are "A" to "C". Of a ligature's letters, only the first is taken.
GLYPH_RANGE = re.compile(r"^<(\w+)>(?: <(\w+)>)? <(\w{4})\w*>$", re.M)

# Text is drawn as glyph numbers of four hex digits each, as in "<00240025>".
GLYPH = re.compile(r"\w{4}")


def read_lines(pdf):
    """The lines of text, from the top of the first sheet to the foot of the last."""
    objects = dict(OBJECT.findall(pdf.decode("latin1")))
    sheets = [body for body in objects.values() if body.startswith("<</Type /Page\n")]
    return [line for sheet in sheets for line in lines_on(objects, sheet)]


def lines_on(objects, sheet):
    fonts = {name: letters_of(objects, objects[number]) for name, number in FONT.findall(sheet)}
    by_height = {}

    # Only heights matter, so a transform is kept as its vertical scale and shift.
    scale, shift, saved = 1.0, 0.0, []

    # Each line of the drawing is some operands, and then their operator.
    for *operands, operator in filter(None, map(str.split, stream(objects, sheet, "Contents").split("\n"))):
        if operator == "q":  # Saves the transform.
            saved.append((scale, shift))
        elif operator == "Q":  # Brings it back.
            scale, shift = saved.pop()
        elif operator == "cm":  # Adds a matrix to it, whose fourth and sixth numbers are vertical.
            scale, shift = scale * float(operands[3]), shift + scale * float(operands[5])
        elif operator == "Tf":  # Chooses a font.
            font = fonts[operands[0]]
        elif operator == "Tm":  # Starts a run of text, at a place that's given by such a matrix.
            height = round(shift + scale * float(operands[5]))
            by_height[height] = by_height.get(height, "") + " "
        elif operator == "Tj":  # Draws glyphs.
            by_height[height] += "".join(font.get(glyph, "?") for glyph in GLYPH.findall(operands[-1]))

    # Heights are measured from the foot of the sheet.
    return [" ".join(by_height[height].split()) for height in sorted(by_height, reverse=True)]


def letters_of(objects, font):
    """The letter that each of a font's glyphs stands for."""
    table, letters = stream(objects, font, "ToUnicode").split("endcodespacerange")[1], {}
    for first, last, letter in GLYPH_RANGE.findall(table):
        for step in range(int(last or first, 16) - int(first, 16) + 1):
            letters[f"{int(first, 16) + step:04X}"] = chr(int(letter, 16) + step)
    return letters


def stream(objects, owner, key):
    """Unpacks the data that an object refers to under this key, as in "/Contents 9 0 R"."""
    body = objects[re.search(rf"/{key} (\d+) 0 R", owner)[1]]
    return zlib.decompress(body.split("stream\n", 1)[1].encode("latin1")).decode("latin1")
