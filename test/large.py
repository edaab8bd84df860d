#!/usr/bin/env python3
"""Converts a catalog and a template far larger than real ones, and checks a range far longer than the default."""
import json
import os
import subprocess
from pathlib import Path

EXAMPLES = Path(__file__).resolve().parent.parent / "examples"
MESSAGES = 200_000


def convert(catalog, *options):
    command = [os.environ["PROGRAM"], catalog, "--rules", EXAMPLES / "plurals.json", "--out", "new"]
    subprocess.run([*command, *options], check=True)


with open("large.po", "w", encoding="utf-8") as catalog:
    catalog.write((EXAMPLES / "ru.po").read_text(encoding="utf-8"))
    for index in range(MESSAGES):
        catalog.write(f'\n#, c-format\nmsgid "%d thing {index}"\nmsgid_plural "%d things {index}"\n')
        catalog.writelines(f'msgstr[{form}] "%d форма {form}"\n' for form in range(4))

convert("large.po", "--max-count", "20000000")
converted = json.loads(Path("new/ru.json").read_bytes())
assert len(converted) == MESSAGES + 2
assert converted[f"%d thing {MESSAGES - 1}"] == (
    "{count, plural, =1 {# форма 3} one {# форма 0} few {# форма 1} many {# форма 2} other {# форма 2}}"
).replace("#", "{arg1, number, ::group-off}")

# The same catalog, against a template that has one more message for each that's translated.
with open("large.pot", "w", encoding="utf-8") as template:
    template.write((EXAMPLES / "app.pot").read_text(encoding="utf-8"))
    for index in range(2 * MESSAGES):
        template.write(f'\n#. Note {index}\n#: a.c:{index} b.c:1\n#, c-format\nmsgid "%d thing {index}"\n')
        template.write(f'msgid_plural "%d things {index}"\nmsgstr[0] ""\nmsgstr[1] ""\n')

convert("large.po", "--template", "large.pot")
assert json.loads(Path("new/ru.json").read_bytes()) == converted
assert len(json.loads(Path("new/source/messages.json").read_bytes())) == 2 * MESSAGES + 3
assert json.loads(Path("new/source/guide.json").read_bytes())["%d thing 7"] == {
    "count": "count", "arguments": {"arg1": "number"}, "notes": ["Note 7"], "places": ["a.c:7", "b.c:1"],
}

# A variety that translates every other message is filled with the rest.
with open("variety.po", "w", encoding="utf-8") as catalog:
    catalog.write('msgid ""\nmsgstr "Language: ru_UA\\n"\n')
    catalog.writelines(f'msgid "%d thing {index}"\nmsgstr "своё"\n' for index in range(0, MESSAGES, 2))

convert("variety.po", "large.po", "--fill-varieties")
own = {f"%d thing {index}": "своё" for index in range(0, MESSAGES, 2)}
assert json.loads(Path("new/ru_UA.json").read_bytes()) == {**converted, **own}

# So is one with three fallbacks, of which the nearest has every third message.
Path("ending.po").write_text('msgid ""\nmsgstr "Language: ru_UA@old\\n"\n')
with open("nearest.po", "w", encoding="utf-8") as catalog:
    catalog.write('msgid ""\nmsgstr "Language: ru@old\\n"\n')
    catalog.writelines(f'msgid "%d thing {index}"\nmsgstr "старое"\n' for index in range(0, MESSAGES, 3))

convert("ending.po", "variety.po", "large.po", "nearest.po", "--fill-varieties")
nearest = {f"%d thing {index}": "старое" for index in range(0, MESSAGES, 3)}
assert json.loads(Path("new/ru_UA@old.json").read_bytes()) == {**converted, **own, **nearest}

# With a high enough limit, every count that differs is spelled out.
convert(EXAMPLES / "fr.po", "--max-exceptions", "89999")
assert json.loads(Path("new/fr.json").read_bytes())["%d file"].count("=") == 89_999 + 1
