#!/usr/bin/env python3
"""Compares what gettext shows for generated catalogs with what ICU shows once they're converted."""
import ctypes
import gettext
import itertools
import json
import os
import random
import re
import shutil
import subprocess
import sys
import tempfile
from dataclasses import dataclass
from pathlib import Path

HERE = Path(__file__).resolve().parent
RULES = {**json.loads((HERE.parent / "examples" / "plurals.json").read_bytes()), "de": {"one": "i = 1 and v = 0"}}
# This is far enough past 100 to try the rules for n % 100, with the teens and the counts after them.
SHORT_MAX_COUNT = 124
SHORT_RANGE = range(SHORT_MAX_COUNT + 1)
COUNTS = [*SHORT_RANGE, 211, 999, 1000, 1001, 20_002, 100_000]
# Checks just the short range, and allows so many exceptions that no message is listed for them.
LENIENT = ["--max-count", str(SHORT_MAX_COUNT), "--max-exceptions", str(SHORT_MAX_COUNT)]
FORMULAS = [
    (1, "0"),
    (2, "n != 1"),
    (2, "n > 1"),
    (3, "n == 1 ? 0 : n >= 2 && n <= 4 ? 1 : 2"),
    (3, "n%10==1 && n%100!=11 ? 0 : n != 0 ? 1 : 2"),
    (4, "n==1 ? 3 : n%10==1 && n%100!=11 ? 0 : n%10>=2 && n%10<=4 && (n%100<10 || n%100>=20) ? 1 : 2"),
    (6, "n==0 ? 0 : n==1 ? 1 : n==2 ? 2 : n%100>=3 && n%100<=10 ? 3 : n%100>=11 ? 4 : 5"),
]
TEXT = ["'", "''", "{", "}", "#", "%", "|", "<b>", '"', "\\", "line\n", " ", "é", "😀", "word"]
WHO, YEAR, PORT, SIZE = "O'{#}", 2027, 8080, 1234.5
COUNT = object()  # Stands for the count among a message's values.


class Percent:
    flag = "python-format"
    escape = staticmethod(lambda text: text.replace("%", "%%"))
    fill = staticmethod(lambda text, positional, named: text % named)


class Brace:
    flag = "python-brace-format"
    escape = staticmethod(lambda text: text.replace("{", "{{").replace("}", "}}"))
    fill = staticmethod(lambda text, positional, named: text.format(*positional, **named))


class C(Percent):
    flag = "c-format"

    @staticmethod
    def fill(text, positional, named):
        types = {str: str.encode, int: ctypes.c_int, float: ctypes.c_double}
        shown = ctypes.create_string_buffer(1000)
        values = [types[type(value)](value) for value in positional]
        LIBC.snprintf(shown, len(shown), text.encode(), *values)
        return shown.value.decode()


class Unflagged(C):
    flag = "no-wrap"


LIBC = ctypes.CDLL(None)
LIBC.snprintf.argtypes = [ctypes.c_char_p, ctypes.c_size_t, ctypes.c_char_p]


@dataclass
class Call:
    """One call in the app: its source texts, what a translation may use, and the values that it passes."""
    syntax: type
    singular: str
    plural: str
    placeholders: list
    values: dict  # These are under their new names.
    as_text: tuple = ()  # These numbers only have plain placeholders, so the new app passes them as text.
    becomes_hash: str = None
    is_in_order: bool = False  # The placeholders aren't numbered, so they can't be moved.

    def values_at(self, count):
        return {name: count if value is COUNT else value for name, value in self.values.items()}

    def show_old(self, form, count):
        values = self.values_at(count)
        return self.syntax.fill(form, [values[name] for name in values if name.startswith("arg")], values)

    def new_values(self, count, has_hash):
        """Follows README.md, and passes nothing more than it asks for."""
        values = {name: str(value) if name in self.as_text else value for name, value in self.values_at(count).items()}
        if has_hash and not self.becomes_hash.startswith("arg"):
            return {**values, self.becomes_hash: count}
        if has_hash:
            del values[self.becomes_hash]
        return {**values, "count_" if "count" in values else "count": count}


def named_call(syntax, placeholders, as_text=("year",)):
    source = " ".join(placeholders)
    values = {"count": COUNT, "who": WHO, "year": YEAR, "port": PORT, "size": SIZE}
    return Call(syntax, source, source, placeholders, values, as_text, becomes_hash="count")


CALLS = [
    named_call(Percent, ["%(count)d", "%(count)s", "%(who)s", "%(year)s", "%(port)d", "%(port)s", "%(size).2f"]),
    named_call(Brace, ["{count:d}", "{count}", "{who}", "{year}", "{port:d}", "{port}", "{size:.2f}"]),
    named_call(Percent, ["%(count)s", "%(who)s"], as_text=("count",)),
    # The count has to be inferred.
    Call(Percent, "a file of %(who)s", "%(n)d files of %(who)s", ["%(n)d", "%(who)s"],
         {"n": COUNT, "who": WHO}, becomes_hash="n"),
    Call(Brace, "{}: {:d} file", "{}: {:d} files", ["{0}", "{1:d}"],
         {"arg1": YEAR, "arg2": COUNT}, as_text=("arg1",), becomes_hash="arg2"),
    Call(C, "%s: %d file, %.2f MB", "%s: %d files, %.2f MB", ["%1$s", "%2$d", "%2$u", "%3$.2f"],
         {"arg1": WHO, "arg2": COUNT, "arg3": SIZE}, becomes_hash="arg2"),
    Call(C, "%2$s: %1$d file", "%2$s: %1$d files", ["%d", "%s"],
         {"arg1": COUNT, "arg2": WHO}, becomes_hash="arg1", is_in_order=True),
    Call(Unflagged, "%d more", "%d more", ["%i"], {"arg1": COUNT}, becomes_hash="arg1", is_in_order=True),
    # None of these numbers may be taken for the count.
    Call(C, "Error in line %d", "Errors in line %d", ["%1$d"], {"arg1": PORT}),
    Call(C, "Port %d: %d user", "Port %d: %d users", ["%1$d", "%2$d"], {"arg1": PORT, "arg2": COUNT}),
    Call(Brace, "{0} has a file", "{0} has {1} files", ["{0}"], {"arg1": YEAR, "arg2": COUNT}, as_text=("arg1", "arg2")),
]


@dataclass
class Message:
    call: Call
    context: str
    source: str
    is_plural: bool

    @property
    def key(self):
        return self.source if self.context is None else f"{self.context}\x04{self.source}"

    def look_up(self, catalog, count):
        if self.context is None:
            return catalog.ngettext(self.source, "", count) if self.is_plural else catalog.gettext(self.source)
        if self.is_plural:
            return catalog.npgettext(self.context, self.source, "", count)
        return catalog.pgettext(self.context, self.source)


def build_formatter():
    command = ["g++", HERE / "icu_format.cpp", "-o", "icu_format", "-licui18n", "-licuuc"]
    if not all(map(shutil.which, ["g++", "msgfmt"])) or subprocess.run(command).returncode != 0:
        Path(os.environ["SKIP_FILE"]).write_text("this needs msgfmt, g++ and ICU's headers")
        sys.exit(0)


def format_with_icu(language, requests):
    fields = []
    for message, values in requests:
        fields += [f"{language}@numbers=latn", message, str(len(values))]
        for name, value in values.items():
            fields += [name, ("t" if isinstance(value, str) else "n") + str(value)]
    sent = "".join(field + "\0" for field in fields).encode()
    answer = subprocess.run(["./icu_format"], input=sent, stdout=subprocess.PIPE, check=True)
    return answer.stdout.decode().split("\0")[:-1]


@dataclass
class Showing:
    """A converted message, the values that it's called with, and what the old system showed."""
    message: str
    values: dict
    before: str


def check_with_icu(language, showings, about):
    """ICU has to show each as it was before. `about` helps to find a case that fails."""
    requests = [(showing.message, showing.values) for showing in showings]
    for showing, after in zip(showings, format_with_icu(language, requests), strict=True):
        # The decimal sign follows the language, and SIZE is the only fraction that's shown in any but English.
        if language != "en":
            after = after.replace("1234,50", "1234.50")
        assert after == showing.before, (language, about, showing, after)


def convert(*arguments, rules="rules.json", check=True):
    """Runs the program into the folder new. With `check`, it has to leave nothing out."""
    command = [os.environ["PROGRAM"], *arguments, "--rules", rules, "--out", "new"]
    return subprocess.run(command, stdout=subprocess.PIPE, encoding="utf-8", check=check)


def saved(name):
    return json.loads(Path(f"new/{name}.json").read_bytes())


def quoted(text):
    return json.dumps(text, ensure_ascii=False)


def random_form(call):
    texts = [call.syntax.escape(text) for text in TEXT]
    if call.is_in_order:
        used = call.placeholders[:random.randint(0, len(call.placeholders))]
        return "".join("".join(random.choices(texts, k=random.randint(0, 2))) + end for end in [*used, "."])
    pieces = random.choices(texts + call.placeholders * 2, k=random.randint(1, 7))
    return "".join(pieces) + "."


def write_catalog(language, form_count, formula, is_outdated=False):
    """Draws old.po, and returns its messages. An outdated one has other flags and plural source texts than the app."""
    header = (f"Language: {language}\nContent-Type: text/plain; charset=UTF-8\n"
              f"Plural-Forms: nplurals={form_count}; plural={formula};\n")
    lines, messages = [f'msgid ""\nmsgstr {quoted(header)}'], []
    # The entries for one call share a source text, so only their contexts tell them apart.
    for index, call in enumerate(CALLS):
        for context in [None, "", "menu"]:
            is_plural = random.random() < 0.75
            source = f"{index} {call.singular if is_plural else call.plural}"
            flag, plural = ("qt-format", "old") if is_outdated else (call.syntax.flag, f"{index} {call.plural}")
            lines.append(f"#, {flag}" + (", fuzzy" if random.random() < 0.2 else ""))
            lines += [f"msgctxt {quoted(context)}"] * (context is not None) + [f"msgid {quoted(source)}"]
            if is_plural:
                wordings = [random_form(call) for _ in range(random.randint(1, 2 * form_count))]
                lines.append(f"msgid_plural {quoted(plural)}")
                lines += [f"msgstr[{form}] {quoted(random.choice(wordings))}" for form in range(form_count)]
            else:
                lines.append(f"msgstr {quoted(random_form(call))}")
            messages.append(Message(call, context, source, is_plural))
    Path("old.po").write_text("\n".join(lines) + "\n", encoding="utf-8")
    return messages


def load_with_gettext(*options):
    subprocess.run(["msgfmt", *options, "old.po", "-o", "old.mo"], check=True)
    with open("old.mo", "rb") as file:
        return gettext.GNUTranslations(file)


def compare(language, form_count, formula, guesses_count):
    """Returns how many messages were converted, and how many were listed."""
    messages = write_catalog(language, form_count, formula)
    run = convert("old.po", "--max-count", str(max(COUNTS)), *["--guess-count"] * guesses_count, check=False)
    approved, drafts = saved(language), saved(f"drafts/{language}")
    left_out = r'left out (?:draft )?"(.*?)"(?: \(context "(.*?)"\))?: category \w+ would need'
    listed = [Message(None, found[2], found[1], True).key for found in re.finditer(left_out, run.stdout)]
    assert sorted([*approved, *drafts, *listed]) == sorted(message.key for message in messages)
    assert run.returncode == (1 if listed else 0)

    shipped, old = load_with_gettext(), load_with_gettext("--use-fuzzy")
    showings = []
    for message in messages:
        if message.key in listed:
            continue
        assert (message.key in approved) == (message.look_up(shipped, 1) != message.source), message
        call, converted = message.call, approved.get(message.key) or drafts[message.key]
        has_hash = message.is_plural and call.becomes_hash is not None and guesses_count
        # The # that --guess-count writes has thousands separators, which the old number didn't.
        for count in [n for n in COUNTS if not has_hash or n < 1000] if message.is_plural else [5]:
            before = call.show_old(message.look_up(old, count), count)
            showings.append(Showing(converted, call.new_values(count, has_hash), before))

    check_with_icu(language, showings, formula)
    return len(approved) + len(drafts), len(listed)


def write_template(messages):
    lines = []
    for message in messages:
        lines.append(f"#, {message.call.syntax.flag}")
        lines += [f"msgctxt {quoted(message.context)}"] * (message.context is not None) + [f"msgid {quoted(message.source)}"]
        lines += [f"msgid_plural {quoted(message.call.plural)}", 'msgstr[0] ""'] if message.is_plural else ['msgstr ""']
    Path("app.pot").write_text("\n".join(lines) + "\n", encoding="utf-8")


def compare_with_template(language, form_count, formula, guesses_count):
    """Shows each source message and translation with just the values that the guide asks for."""
    messages = write_catalog(language, form_count, formula, is_outdated=True)
    write_template(messages)
    convert("old.po", "--template", "app.pot", *LENIENT, *["--guess-count"] * guesses_count)
    sources, guides, approved, drafts = map(saved, ["source/messages", "source/guide", language, f"drafts/{language}"])

    old, untranslated = load_with_gettext("--use-fuzzy"), gettext.NullTranslations()
    showings = []
    for message in messages:
        call, guide = message.call, guides[message.key]
        for count in [n for n in COUNTS if not guesses_count or n < 1000] if message.is_plural else [5]:
            values = call.values_at(count)
            passed = {name: str(values[name]) if kind == "text" else values[name] for name, kind in guide["arguments"].items()}
            if guide["count"] is not None:
                passed[guide["count"]] = count
            source = untranslated.ngettext(message.source, call.plural, count) if message.is_plural else message.source
            showings.append(Showing(sources[message.key], passed, call.show_old(source, count)))
            # A source message is right beyond the checked range too.
            if count in SHORT_RANGE:
                before = call.show_old(message.look_up(old, count), count)
                showings.append(Showing(approved.get(message.key) or drafts[message.key], passed, before))

    check_with_icu(language, showings, formula)


def compare_with_variety(variety, formulas):
    """Shows a variety's filled file, whose conditions aren't pt's, beside gettext's own search of the catalogs.

    `formulas` has one for each catalog. Where a key is plural in only some of them, it's called as in the last.
    """
    Path("pt.json").write_text(json.dumps({"pt": {"one": "i = 0..1"}, "pt-PT": {"one": "i = 1 and v = 0"}}))
    folder, messages = tempfile.mkdtemp(dir="."), {}
    for code, formula in formulas.items():
        written = write_catalog(code, *formula)
        shipped = load_with_gettext()
        messages.update({each.key: each for each in written if each.look_up(shipped, 1) != each.source})
        Path("old.po").rename(f"{code}.po")
        os.renames("old.mo", f"{folder}/{code}/LC_MESSAGES/app.mo")

    old = gettext.translation("app", folder, [variety])
    convert(*(f"{code}.po" for code in formulas), "--fill-varieties", *LENIENT, rules="pt.json")
    approved = saved(variety)
    assert approved.keys() == messages.keys(), (variety, [*formulas])

    showings = []
    for key, message in messages.items():
        for count in SHORT_RANGE if message.is_plural else [5]:
            before = message.call.show_old(message.look_up(old, count), count)
            showings.append(Showing(approved[key], message.call.new_values(count, False), before))

    check_with_icu("pt_PT", showings, formulas)


def compare_number_styles():
    """Tries each style that Python has for a number, on each of these values that it takes."""
    numbers = [0, -7, 1_234_567, 1234.56, -0.123456789]
    styles = [f"{{x:{comma}{rest}}}" for comma in ["", ","] for rest in ["", "d", "f", ".0f", ".2f"] if comma + rest]
    Path("old.po").write_text("".join(f'#, {Brace.flag}\nmsgid "{style}" msgstr "{style}"\n' for style in styles))
    convert("old.po", "--language", "en")
    converted = saved("en")
    for style in styles:
        values = [number for number in numbers if isinstance(number, int) or "d" not in style]
        check_with_icu("en", [Showing(converted[style], {"x": value}, style.format(x=value)) for value in values], style)


def compare_shared_value(syntax, name, takes):
    """Shows one value in up to three ways in a source text, and in each way in its translation.

    `takes` has the values that each placeholder can show. A message has to show the same afterward, or be listed.
    """
    sources = [shared for size in [1, 2, 3] for shared in itertools.combinations(takes, size)]
    pairs = list(itertools.product(sources, takes))
    Path("old.po").write_text("".join(
        f'#, {syntax.flag}\nmsgctxt "{index}" msgid "{" ".join(source)}" msgstr "{form}"\n'
        for index, (source, form) in enumerate(pairs)
    ))
    report = convert("old.po", "--language", "en", check=False).stdout
    converted = saved("en")

    showings = []
    for index, (source, form) in enumerate(pairs):
        message = converted.get(f"{index}\x04{' '.join(source)}")
        assert (message is None) == (f'(context "{index}")' in report), (source, form)
        assert message is not None or source != (form,), form
        for value in takes[form] if message is not None else []:
            if all(value in takes[placeholder] for placeholder in source):
                before = syntax.fill(form, [value], {name: value})
                # README.md has the app pass text for a plain placeholder, as the old formatting showed it.
                showings.append(Showing(message, {name: value if ", number" in message else before}, before))

    check_with_icu("en", showings, syntax.flag)


build_formatter()
Path("rules.json").write_text(json.dumps(RULES))

# This is why README.md tells the app to pass text for a plain placeholder.
assert format_with_icu("de", [("{year}", {"year": YEAR}), ("{year}", {"year": str(YEAR)})]) == ["2.027", "2027"]

compare_number_styles()

CODES, WHOLE, FRACTIONS = [65], [65, -7, 1_234_567], [1234.56, 0.00012345, -0.123456789]
compare_shared_value(C, "arg1", {"%1$c": CODES, "%1$d": WHOLE, "%1$i": WHOLE, "%1$s": [WHO], "%1$.1f": FRACTIONS})
compare_shared_value(Percent, "x", {
    "%(x)c": [*CODES, "A"], "%(x)s": [*WHOLE, *FRACTIONS, "A"], "%(x)d": WHOLE, "%(x).1f": WHOLE + FRACTIONS,
})
compare_shared_value(Brace, "x", {
    "{x}": [*WHOLE, *FRACTIONS, WHO], "{x:s}": [WHO], "{x:d}": WHOLE, "{x:,d}": WHOLE,
    **dict.fromkeys(["{x:,}", "{x:.1f}", "{x:,.1f}"], WHOLE + FRACTIONS),
})

random.seed(1)
totals = [
    compare(language, *formula, guesses_count)
    for language in RULES
    for formula in FORMULAS
    for guesses_count in [False, True]
]
converted, listed = map(sum, zip(*totals))
print(f"{converted} messages matched, and {listed} were listed")
assert converted > 2 * listed > 0

for language in RULES:
    for guesses_count in [False, True]:
        compare_with_template(language, *random.choice(FORMULAS), guesses_count)

for formula in FORMULAS:
    compare_with_variety("pt_PT", {"pt": formula, "pt_PT": random.choice(FORMULAS)})

for size in [1, 2, 3]:
    for others in itertools.combinations(["pt", "pt_PT", "pt@old"], size):
        compare_with_variety("pt_PT@old", {code: random.choice(FORMULAS) for code in [*others, "pt_PT@old"]})
