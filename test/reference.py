#!/usr/bin/env python3
"""Compares what gettext shows for generated catalogs with what ICU shows once they're converted."""
import gettext
import json
import os
import random
import re
import shutil
import subprocess
import sys
from pathlib import Path

HERE = Path(__file__).resolve().parent
RULES = HERE.parent / "examples" / "plurals.json"
COUNTS = [*range(125), 211, 999, 1000, 1001, 20_002, 100_000]
FORMULAS = [
    (1, "0"),
    (2, "n != 1"),
    (2, "n > 1"),
    (3, "n == 1 ? 0 : n >= 2 && n <= 4 ? 1 : 2"),
    (3, "n%10==1 && n%100!=11 ? 0 : n != 0 ? 1 : 2"),
    (4, "n==1 ? 3 : n%10==1 && n%100!=11 ? 0 : n%10>=2 && n%10<=4 && (n%100<10 || n%100>=20) ? 1 : 2"),
    (6, "n==0 ? 0 : n==1 ? 1 : n==2 ? 2 : n%100>=3 && n%100<=10 ? 3 : n%100>=11 ? 4 : 5"),
]
TEXT = ["'", "''", "{", "}", "#", "%", "|", "<b>", '"', "\\", "line\n", " ", "é", "😀", "word"]
VALUES = {"who": "O'{#}", "port": 8080, "size": 1234.5}


class Percent:
    flag = "python-format"
    placeholders = ["%(count)d", "%(who)s", "%(port)d", "%(size).2f"]
    escape = staticmethod(lambda text: text.replace("%", "%%"))
    fill = staticmethod(lambda text, values: text % values)


class Brace:
    flag = "python-brace-format"
    placeholders = ["{count:d}", "{who}", "{port:d}", "{size:.2f}"]
    escape = staticmethod(lambda text: text.replace("{", "{{").replace("}", "}}"))
    fill = staticmethod(lambda text, values: text.format(**values))


def build_formatter():
    command = ["g++", HERE / "icu_format.cpp", "-o", "icu_format", "-licui18n", "-licuuc"]
    if not all(map(shutil.which, ["g++", "msgfmt"])) or subprocess.run(command).returncode != 0:
        Path(os.environ["SKIP_FILE"]).write_text("this needs msgfmt, g++ and ICU's headers")
        sys.exit(0)


def format_with_icu(language, requests):
    fields = []
    for message, values in requests:
        fields += [f"{language}@numbers=latn", message, str(len(values))]
        for name, value in values.items():
            fields += [name, ("t" if isinstance(value, str) else "n") + str(value)]
    sent = "".join(field + "\0" for field in fields).encode()
    answer = subprocess.run(["./icu_format"], input=sent, stdout=subprocess.PIPE, check=True)
    return answer.stdout.decode().split("\0")[:-1]


def quoted(text):
    return json.dumps(text, ensure_ascii=False)


def random_form(syntax):
    pieces = [syntax.escape(text) for text in TEXT] + syntax.placeholders
    return "".join(random.choices(pieces, k=random.randint(1, 7))) + "."


def write_catalog(language, form_count, formula):
    """Returns each message's source text, its syntax, and whether it's plural."""
    header = (f"Language: {language}\nContent-Type: text/plain; charset=UTF-8\n"
              f"Plural-Forms: nplurals={form_count}; plural={formula};\n")
    lines, messages = [f'msgid ""\nmsgstr {quoted(header)}'], []
    for index in range(16):
        syntax, is_plural = random.choice([Percent, Brace]), index % 4 != 0
        source = f"{index} " + " ".join(syntax.placeholders)
        lines += [f"#, {syntax.flag}" + (", fuzzy" if index % 5 == 0 else ""), f"msgid {quoted(source)}"]
        if is_plural:
            wordings = [random_form(syntax) for _ in range(random.randint(1, 2 * form_count))]
            lines.append(f"msgid_plural {quoted(source)}")
            lines += [f"msgstr[{form}] {quoted(random.choice(wordings))}" for form in range(form_count)]
        else:
            lines.append(f"msgstr {quoted(random_form(syntax))}")
        messages.append((source, syntax, is_plural))
    Path("old.po").write_text("\n".join(lines) + "\n", encoding="utf-8")
    return messages


def load_with_gettext(*options):
    subprocess.run(["msgfmt", *options, "old.po", "-o", "old.mo"], check=True)
    with open("old.mo", "rb") as file:
        return gettext.GNUTranslations(file)


def compare(language, form_count, formula, separates_count):
    """Returns how many messages were converted, and how many were listed."""
    messages = write_catalog(language, form_count, formula)
    command = [os.environ["PROGRAM"], "old.po", "--rules", RULES, "--out", "new", "--max-count", "100000"]
    run = subprocess.run(command + ["--separate-count"] * separates_count, stdout=subprocess.PIPE)
    approved = json.loads(Path(f"new/{language}.json").read_bytes())
    drafts = json.loads(Path(f"new/drafts/{language}.json").read_bytes())
    listed = re.findall(r'left out (?:draft )?"(.*?)": category \w+ would need', run.stdout.decode())
    assert sorted([*approved, *drafts, *listed]) == sorted(source for source, _, _ in messages)
    assert run.returncode == (1 if listed else 0)

    shipped, old = load_with_gettext(), load_with_gettext("--use-fuzzy")
    requests, expected = [], []
    for source, syntax, is_plural in messages:
        if source in listed:
            continue
        assert (source in approved) == (shipped.gettext(source) != source), source
        # A # has thousands separators, which the old number didn't.
        for count in [n for n in COUNTS if separates_count or n < 1000] if is_plural else [5]:
            values = {**VALUES, "count": count}
            form = old.ngettext(source, source, count) if is_plural else old.gettext(source)
            requests.append(({**approved, **drafts}[source], values))
            expected.append(syntax.fill(form, values))

    for request, before, after in zip(requests, expected, format_with_icu(language, requests), strict=True):
        # The decimal sign follows the language.
        assert after.replace("1234,50", "1234.50") == before, (language, formula, request, before, after)
    return len(approved) + len(drafts), len(listed)


build_formatter()
random.seed(1)
totals = [
    compare(language, *formula, separates_count)
    for language in json.loads(RULES.read_bytes())
    for formula in FORMULAS
    for separates_count in [False, True]
]
converted, listed = map(sum, zip(*totals))
print(f"{converted} messages matched, and {listed} were listed")
assert converted > 2 * listed > 0
