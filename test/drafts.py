#!/usr/bin/env python3
"""Compares the approved messages with those that msgfmt ships, however the comments are arranged."""
import gettext
import itertools
import json
import os
import shutil
import subprocess
import sys
from pathlib import Path

RULES = Path(__file__).resolve().parent.parent / "examples" / "plurals.json"

# None of these makes the next entry a draft. @ stands for a source text that's used only once.
BEFORE = [
    "",
    "# fuzzy\n# #, fuzzy\n#. fuzzy, says the programmer\n#: fuzzy.c:1\n",
    '#, fuzzy\nmsgid "@"\nmsgstr "x"\n',
    '#, fuzzy\n#~ msgid "@"\n#~ msgstr "x"\n\n',
    '#, fuzzy\n#~ msgid "@" msgstr "x"\n',
    '#, fuzzy\n#~| msgid "old"\n#~ msgid "@"\n#~ msgstr ""\n#~ "x #, fuzzy "\n',
    '#, fuzzy\n#~ msgid "@"\n#~ msgid_plural "b"\n#~ msgstr[0] "x"\n#~ msgstr[1] "y"\n',
    # The flags follow on the same line.
    'msgid "@" msgstr "x" ',
    '#~ msgid "@"\n#~ msgstr "x" ',
    '#~ msgid "@"\n#~ msgstr ""\n#~ "\\"#\\\\" ',
]
APPROVED = ["#", "#,", "#, no-wrap", "#, Fuzzy", "#, fuzzy-ish", "#, unfuzzy", "# , fuzzy"]
FUZZY = [
    "#, fuzzy", "#,fuzzy", "#! fuzzy", "  #,\tfuzzy ", "#, fuzzy, no-wrap", "#, no-wrap,fuzzy",
    "#, no-wrap fuzzy", "#, no-wrap\ffuzzy", "#, fuzzy\v", "#, range: 1..2, fuzzy",
    "#, no-wrap\n#, fuzzy", "#~ #, fuzzy", "#~#~ #, fuzzy",
]
# Versions of msgfmt differ on these, so they're drafts whatever it says.
DISPUTED = ["#, fuzzy\n#, no-wrap", "#= fuzzy"]
AFTER = ["", "\n\n", '# msgstr "x"\n#: a.c:1\n', '#| msgid "msgstr"\n', '#| msgctxt "c"\n#| msgid "#, fuzzy"\n']
ENTRIES = [
    'msgid "@"\nmsgstr "x"\n',
    'msgctxt "c"\nmsgid "@"\nmsgstr "x"\n',
    'msgid "@"\nmsgid_plural "b"\nmsgstr[0] "x"\nmsgstr[1] "y"\n',
]
HEADER = ('#, fuzzy\nmsgid ""\nmsgstr "Language: en\\nContent-Type: text/plain; charset=UTF-8\\n"\n'
          '"Plural-Forms: nplurals=2; plural=n != 1;\\n"\n')


def compare(line_end):
    cases, text = {}, HEADER
    for index, case in enumerate(itertools.product(BEFORE, APPROVED + FUZZY + DISPUTED, AFTER, ENTRIES)):
        before, flags, after, entry = case
        text += before.replace("@", f"before {index}") + flags + "\n" + after + entry.replace("@", str(index))
        cases[("c\x04" if "msgctxt" in entry else "") + str(index)] = case
    Path("old.po").write_bytes(text.replace("\n", line_end).encode())

    subprocess.run([os.environ["PROGRAM"], "old.po", "--rules", RULES, "--out", "new"], check=True)
    approved = json.loads(Path("new/en.json").read_bytes())
    drafts = json.loads(Path("new/drafts/en.json").read_bytes())
    subprocess.run(["msgfmt", "old.po", "-o", "old.mo"], check=True)
    with open("old.mo", "rb") as file:
        shipped = gettext.GNUTranslations(file)

    for key, case in cases.items():
        flags = case[1]
        assert (key in approved, key in drafts) == (flags in APPROVED, flags not in APPROVED), case
        assert flags in DISPUTED or (shipped.gettext(key) != key) == (key in approved), case


if not shutil.which("msgfmt"):
    Path(os.environ["SKIP_FILE"]).write_text("this needs msgfmt")
    sys.exit(0)

compare("\n")
compare("\r\n")
