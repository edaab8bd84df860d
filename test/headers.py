#!/usr/bin/env python3
"""Checks that a catalog is only converted by the formula that C's and Python's gettext both use."""
import gettext
import itertools
import json
import os
import re
import shutil
import subprocess
import sys
from pathlib import Path

COUNTS = range(3)
FORMULAS = ["n != 1", "(n>1)"]
# @ stands for a formula. Any of these lines has to be accepted, even twice with the same formula.
SOUND = ["Plural-Forms: nplurals=2; plural=@;", "plural-forms:  nplurals= 2 ;plural= @"]
ODD = [
    "",
    "Plural-Forms: nplurals = 2; plural=@;",
    "Plural-Forms: nplurals=2; plural = @;",
    "Plural-Forms: nplurals=+2; plural=@;",
    "Plural-Forms: plural=@; nplurals=2;",
    "Plural-Forms: nplurals=2; plural=@\r",
    "Plural-Forms: nplurals=INTEGER; plural=EXPRESSION;",
    "X-Old: nplurals=2; plural=@;",
    "X-Note: plural=@",
]


def converted():
    """Returns what each count shows, or None if the catalog is refused."""
    options = ["--rules", "rules.json", "--out", "new", "--max-count", str(COUNTS[-1])]
    code = subprocess.run([os.environ["PROGRAM"], "old.po", *options], capture_output=True).returncode
    if code == 2:
        return None
    assert code == 0
    branches = dict(re.findall(r"(\S+) \{(\w+)\}", json.loads(Path("new/xx.json").read_bytes())["a"]))
    return [branches.get(f"={count}", branches["other"]) for count in COUNTS]


def shown_by_each_gettext():
    subprocess.run(["msgfmt", "old.po", "-o", "xx/LC_MESSAGES/old.mo"], check=True)
    settings = {**os.environ, "LC_ALL": "C.UTF-8", "LANGUAGE": "xx", "TEXTDOMAINDIR": "."}
    yield [subprocess.check_output(["ngettext", "-d", "old", "a", "b", str(count)], env=settings, text=True)
           for count in COUNTS]
    try:
        with open("xx/LC_MESSAGES/old.mo", "rb") as file:
            catalog = gettext.GNUTranslations(file)
    except (IndexError, ValueError):
        return  # No Python app can have used this catalog.
    yield [catalog.ngettext("a", "b", count) for count in COUNTS]


def write_catalog(lines):
    header = "\n".join(["Language: xx", "Content-Type: text/plain; charset=UTF-8", *lines, ""])
    entry = 'msgid "a" msgid_plural "b" msgstr[0] "x" msgstr[1] "y"'
    Path("old.po").write_text(f'msgid "" msgstr {json.dumps(header)}\n{entry}\n')


Path("xx/LC_MESSAGES").mkdir(parents=True)
Path("rules.json").write_text('{"xx": {}}')
write_catalog([])
if not all(map(shutil.which, ["msgfmt", "ngettext"])) or next(shown_by_each_gettext()) != ["y", "x", "y"]:
    Path(os.environ["SKIP_FILE"]).write_text("this needs msgfmt, and an ngettext that translates in C.UTF-8")
    sys.exit(0)

for spellings in itertools.product(SOUND + ODD, repeat=2):
    for formulas in itertools.product(FORMULAS, repeat=2):
        lines = [spelling.replace("@", formula) for spelling, formula in zip(spellings, formulas)]
        write_catalog(lines)
        after = converted()
        if after is None:
            assert formulas[0] != formulas[1] or not set(spellings) <= {*SOUND, ""}, lines
        else:
            assert all(before == after for before in shown_by_each_gettext()), lines
