# replural

Converts gettext PO catalogs, whose plural forms are numbered, into JSON catalogs of ICU messages,
whose forms are named categories. It evaluates the old formula and your conditions at every count
from 0 to 1,000,000, matches forms to categories, and adds `=N` exceptions where they disagree. A
message that can't be carried over faithfully is listed and left out.

## Running it

    stet build
    tmp/main examples/ru.po examples/fr.po --rules examples/plurals.json --out tmp/new

This prints:

    examples/ru.po: for counts 0 to 1000000, one is form 0 or 3, few is form 1, many is form 2
    examples/ru.po: 2 approved, 1 draft, 0 untranslated, 0 left out
    examples/fr.po: for counts 0 to 1000000, one is form 0 or 1, many is form 1, other is form 0 or 1
    examples/fr.po:9: left out "%d file": category other would need 89,999 exceptions (the limit is 10): count 21 shows "%d fichier", but count 2 shows "%d fichiers"
    examples/fr.po: 1 approved, 0 drafts, 0 untranslated, 1 left out

Drafts, which gettext calls fuzzy, go to tmp/new/drafts/ru.json. The approved messages are in
tmp/new/ru.json:

    {
      "%d file": "{count, plural, =1 {Один файл} one {# файл} few {# файла} many {# файлов} other {# файлов}}",
      "Hello, %s!": "Привет, {arg1}!"
    }

The rules file gives each language's conditions in CLDR's syntax, as in
`{"en": {"one": "i = 1 and v = 0"}}`. CLDR's own plurals.json works too. They have to be the
conditions that your new system uses.

| Option | Meaning |
|-|-|
| `--max-count N` | Check the counts from 0 to N. A million take about a tenth of a second. |
| `--max-exceptions N` | Allow N exceptions in each category of a message, and not 10. |
| `--language CODE` | Use this in place of the catalog's Language header. |
| `--unflagged plain\|printf\|brace` | Say how to read messages that have no format flag. |
| `--separate-count` | Never take a placeholder to be the count, so that none becomes `#`. |

It exits with 0 if every translation was carried over, 1 if some were left out, 2 for a mistake in
the input, and 3 if it couldn't write.

## Placeholders
It reads c, objc, php, javascript, python and python-brace formats.

| Old | New |
|-|-|
| `%s`, `%2$s`, `%(who)s` | `{arg1}`, `{arg2}`, `{who}` |
| `{}`, `{1}`, `{who}` | `{arg1}`, `{arg2}`, `{who}` |
| `%d` that shows the count | `#` |
| any other `%d`, or a `%s` of the same value | `{arg1, number, ::group-off}` |
| `%.2f` | `{arg1, number, ::.00 group-off}` |
| `%5d`, `%x`, `%.3s`, `{a.b}` and the like | none, so the message is listed |

The app passes a plural message's count as `count`, or by its old name if a named placeholder
became `#`. **It has to pass text for each plain placeholder,** such as `{year}`, as the old
formatting would have shown it. Given the number 2027, ICU would show "2,027".

## What's proved, and what's tested
Proved:
- At every checked count, the categories and exceptions that are chosen for a message give the
  wording of the form that the old formula picks.
- No category gets more exceptions than the limit. When one is reported, its two counts are both
  checked ones in that category, and their forms are worded differently.
- A stretch of text is quoted so that it reads back exactly, by a model of ICU's quoting rules.
- Every message in the approved list was made from an entry with no fuzzy flag. Every translated
  entry that was read is in the approved list, the drafts or the list of problems.

Only tested:
- Reading PO files and their flags, and reading and evaluating formulas and conditions.
- Converting placeholders, spelling out the chosen categories and exceptions as an ICU message,
  printing the report, and saving each list to the right file without touching an input.
- That a category is only reported when no choice of wording would fit the limit, which is compared
  with a brute-force search.
- The whole conversion: test/reference.py compares what gettext shows before with what the real ICU
  shows after. It's skipped on a machine without them.
