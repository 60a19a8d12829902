#!/usr/bin/env -S python3 -B
# Prints each step of the built page in Chromium, and reads back every sheet. A page test can apply
# the print styles, but can't break the page into sheets.
import base64, re, zlib
from chromium import DAY_MS, ESSENTIALS, NOW_MS, open_page

PAPERS = {"Letter": (8.5, 11), "A4 on its side": (11.7, 8.3)}


# How far above the foot of a sheet its lowest text is, in inches.
def room_left(contents):
    stack, heights = [(1, 0)], []
    for *numbers, operator in filter(None, map(str.split, contents.splitlines())):
        scale, shift = stack[-1]
        if operator == "q":
            stack.append(stack[-1])
        elif operator == "Q":
            stack.pop()
        elif operator == "cm":
            stack[-1] = (scale * float(numbers[3]), shift + scale * float(numbers[5]))
        elif operator == "Tm":
            heights.append(shift + scale * float(numbers[5]))
    return min(heights) / 72


# The text of each sheet, without its spaces, and the room below it. This reads only the PDFs that
# Chromium writes.
def sheets_of(pdf):
    objects = dict(re.findall(rb"(\d+) 0 obj\n(.*?)\nendobj", pdf, re.S))

    def stream(key, owner):
        body = objects[re.search(key + rb" (\d+) 0 R", owner)[1]]
        return zlib.decompressobj().decompress(body.split(b"stream\n", 1)[1]).decode("latin-1")

    def letters(font):
        table = stream(rb"/ToUnicode", objects[font]).split("endcodespacerange")[1]
        found = {}
        for first, last, letter in re.findall(r"<(\w+)> (?:<(\w+)> )?<(\w+)>", table):
            for step in range(int(last or first, 16) - int(first, 16) + 1):
                found[int(first, 16) + step] = chr(int(letter[:4], 16) + step)
        return found

    for page in objects.values():
        if re.match(rb"<</Type /Page\b", page):
            fonts = {name.decode(): letters(font) for name, font in re.findall(rb"/(F\d+) (\d+) 0 R", page)}
            text, contents = "", stream(rb"/Contents", page)
            for name, glyphs in re.findall(r"/(F\d+) [\d.]+ Tf|<(\w+)> Tj", contents):
                if name:
                    font = fonts[name]
                text += "".join(font.get(int(glyph, 16), "?") for glyph in re.findall("....", glyphs))
            yield "".join(text.split()), room_left(contents)


def check_every_step(tab, is_sample, dates="8January2027at10:20AM."):
    most_sheets = 0
    for step in ["Rules", "Decision", "Follow-ups", "Checks"]:
        tab.click(step)
        for paper, (width, height) in PAPERS.items():
            pdf = tab.call("Page.printToPDF", paperWidth=width, paperHeight=height)["data"]
            sheets = list(sheets_of(base64.b64decode(pdf)))
            room = sheets[0][1]
            assert len(sheets) == 1 or room < height / 4, f"{step} leaves {room:.1f} inches of its first sheet, on {paper}"
            for number, (sheet, _) in enumerate(sheets, 1):
                most_sheets = max(most_sheets, number)
                where = f"sheet {number} of {step}, on {paper}"
                assert f"Reportbegunon{dates}" in sheet, f"{where} has no date: {sheet}"
                assert len(sheet) > len(f"Sample.Reportbegunon{dates}"), f"{where} is blank"
                assert ("Sample" in sheet) == is_sample, f"{where} is wrongly labelled: {sheet}"
                assert is_sample or "sample" not in sheet, f"{where} speaks of a sample: {sheet}"
    assert most_sheets > 1, "nothing ran on to a second sheet"


with open_page() as tab:
    for control in [f"{name} passed" for name in ESSENTIALS]:
        tab.click(control)
    check_every_step(tab, is_sample=False)

    tab.click("Oven failed")
    check_every_step(tab, is_sample=False)

    for control in ["Cold fryer, absent cook", "Replace it", "Oven failed"]:
        tab.click(control)
    check_every_step(tab, is_sample=True)

    tab.click("No hot water")  # That leaves a question open over the page.
    check_every_step(tab, is_sample=True)

    # This has a long list of repairs that the doors are waiting for.
    for control in ["Replace it"] + [f"{name} failed" for name in ESSENTIALS[1:]] + ["Daily delivery failed", "Theo absent"]:
        tab.click(control)
    check_every_step(tab, is_sample=True)

    tab.reload_at(NOW_MS + DAY_MS)
    tab.click("Same as last time")
    dates = "9January2027at10:20AM,andcarriedoverfromtheonebegunon8January2027at10:20AM."
    check_every_step(tab, is_sample=True, dates=dates)
