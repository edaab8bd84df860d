# replural

Converts gettext PO catalogs, whose plural forms are numbered, into JSON catalogs of ICU messages,
whose forms are named categories. It evaluates the old formula and your conditions at every count
from 0 to 1,000,000, matches forms to categories, and adds `=N` exceptions where they disagree. A
message that can't be carried over faithfully is listed and left out.

## Running it

    stet build
    tmp/main examples/ru.po examples/fr.po --rules examples/plurals.json --out tmp/new

This prints:

    examples/ru.po: for counts 0 to 1000000, one is form 0 or 3, few is form 1, many is form 2
    examples/ru.po: 2 approved, 1 draft, 0 untranslated, 0 left out
    examples/fr.po: for counts 0 to 1000000, one is form 0 or 1, many is form 1, other is form 0 or 1
    examples/fr.po:9: left out "%d file": category other would need 89,999 exceptions (the limit is 10): count 21 shows "%d fichier", but count 2 shows "%d fichiers"
    examples/fr.po: 1 approved, 0 drafts, 0 untranslated, 1 left out

Drafts, which gettext calls fuzzy, go to tmp/new/drafts/ru.json. The approved messages are in
tmp/new/ru.json:

    {
      "%d file": "{count, plural, =1 {Один файл} one {{arg1, number, ::group-off} файл} few {…} many {…} other {…}}",
      "Hello, %s!": "Привет, {arg1}!"
    }

The rules file gives each language's conditions in CLDR's syntax, as in
`{"en": {"one": "i = 1 and v = 0"}}`. CLDR's own plurals.json works too. They have to be the
conditions that your new system uses.

| Option | Meaning |
|-|-|
| `--max-count N` | Check the counts from 0 to N. A million take about a tenth of a second. |
| `--max-exceptions N` | Allow N exceptions in each category of a message, and not 10. |
| `--language CODE` | Use this in place of the catalog's Language header. |
| `--unflagged plain\|printf\|brace` | Say how to read messages that have no format flag. |
| `--guess-count` | Write `#` for the placeholder that seems to be the count. Check the result by hand: the guess is wrong for "Line %d has errors", and `#` shows 1000 as "1,000". |

It exits with 0 if every translation was carried over, 1 if some were left out, 2 for a mistake in
the input, 3 if it couldn't write a catalog, and 101 if it couldn't print the report.

## Placeholders
It reads c, objc, php, javascript, python and python-brace formats.

| Old | New |
|-|-|
| `%s`, `%2$s`, `%(who)s` | `{arg1}`, `{arg2}`, `{who}` |
| `{}`, `{1}`, `{who}` | `{arg1}`, `{arg2}`, `{who}` |
| `%d`, or a `%s` of the same value | `{arg1, number, ::group-off}` |
| `%.2f` | `{arg1, number, ::.00 group-off}` |
| `%'d`, `{:,}` | `{arg1, number, ::precision-unlimited}` |
| `%5d`, `%x`, `%.3s`, `{a.b}`, PHP's `%'`, JavaScript's `%'` or `%f`, and the like | none, so the message is listed |

The app passes a plural message's count as `count`, as well as each placeholder's value. If the
source text has a placeholder of that name, the count is `count_`. With `--guess-count`, a named
placeholder that became `#` gives the count its name.

**The app has to pass text for each plain placeholder,** such as `{year}`, as the old
formatting would have shown it. Given the number 2027, ICU would show "2,027". It also has to pass a
whole number for each `%d`, since Python showed 2.7 there as "2", and ICU shows "2.7".

## What's proved, and what's tested
The proofs start from the entries, formula, conditions and placeholders as they were read, and from
a model of how ICU reads a message, in src/icu_model.stet. They don't rule out a crash.

Proved:
- **The same wording.** At every checked count, the message that's written takes a branch that
  shows the form which the old formula picks: its text exactly, and each of its placeholders in its
  place, under its new name. The same holds for a message with no plural. No two values that a
  translation may use get one name. No placeholder becomes `#`, and no named one shares the count's
  name, unless you ask for `--guess-count`. That guess is only tested.
- **Exceptions.** No category gets more than the limit, and the message has none but those chosen.
  A category is only reported if no choice of wording would fit. The number in the reason is the
  true one, and the two counts that are chosen for it are checked ones in that category, whose
  forms are worded differently. Printing those two counts is only tested.
- **Nothing is lost, or left out without cause.** Every translated entry is written under its key,
  or else is in the list of problems. It's only there if its syntax is unknown, a placeholder can't
  be read or doesn't suit the source text, a form is missing or empty, or a category needs too many
  exceptions.
- **Drafts.** An entry is a draft if a `#,` line among its comments has the word fuzzy, unless an
  obsolete line comes between the two. No draft's key is among the approved messages. Telling which
  comment lines are an entry's, other ways to write the flag, and obsolete lines are only tested.
- **Files.** A language's file is JSON with just its approved messages, and its drafts only go to
  the drafts folder. A run that succeeds has saved both. Nothing is saved until every catalog has
  been converted. How the two paths are spelled is only tested.

Checked on every run, and proved to come before each save: the output isn't one of the inputs.

Only tested:
- Reading PO files, reading and evaluating formulas and conditions, and finding a language's rules.
- Telling a message's syntax, and reading its placeholders.
- That a sound catalog isn't refused as a whole.
- Passing the options on, printing the report, and the exit codes.
- That the real ICU agrees with the model, and how it formats a number. The model has no limit on a
  message's size, but ICU4C can't load one with more than 32,768 exceptions for counts above 32,767.
- That a crash or a failing disk leaves the approved file whole, and that links can't mix up files.

Four tests try the whole conversion:
- src/main.tests runs the command on drawn catalogs and rules, and shows the messages with a small
  ICU formatter of its own. It needs no other tools.
- test/reference.py compares what gettext, printf and Python show before with what the real ICU
  shows after. It's skipped without msgfmt, g++ and ICU's headers.
- test/drafts.py compares the approved messages with those that msgfmt ships, for many arrangements
  of flags, comments and obsolete entries. It's skipped without msgfmt.
- test/headers.py compares the formula that's used with C's and Python's gettext, for repeated and
  misspelled headers. It's skipped without msgfmt and ngettext.

Nothing can check that the app passes text for plain placeholders, or that the rules file has the
conditions that the new system really uses.
