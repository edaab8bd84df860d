# replural

replural is for someone who is moving an app's translations from gettext to ICU MessageFormat. It
turns each PO catalog into a JSON file of ICU messages that show the same wording. If it can't carry
a message over faithfully, it leaves that message out and tells you why.

The hard part is plurals. gettext picks a numbered *form* with a formula, while ICU picks a named
*category*, such as `one` or `few`, with conditions, and the two don't always agree. So replural
tries both at every count from 0 to 1,000,000, and matches the forms to the categories. Where a few
counts don't fit, it gives each an *exception*, such as `=1`.

## Converting catalogs
Give it your catalogs, a rules file and a folder to write to. From the top of this project, run:

    stet build
    tmp/main examples/ru.po examples/fr.po --rules examples/plurals.json --out tmp/new

It prints this report, and **exits with 1,** because one French message had to be left out:

    examples/ru.po: for counts 0 to 1000000, one is form 0 or 3, few is form 1, many is form 2
    examples/ru.po: 2 approved, 1 draft, 0 untranslated, 0 left out
    examples/fr.po: for counts 0 to 1000000, one is form 0 or 1, many is form 1, other is form 0 or 1
    examples/fr.po:9: left out "%d file": category other would need 89,999 exceptions (the limit is 10): count 21 shows "%d fichier", but count 2 shows "%d fichiers"
    examples/fr.po: 1 approved, 0 drafts, 0 untranslated, 1 left out

Each catalog gets two files, which are named by the code in its Language header. The approved Russian
messages are in tmp/new/ru.json:

    {
      "%d file": "{count, plural, =1 {Один файл} one {{arg1, number, ::group-off} файл} few {{arg1, number, ::group-off} файла} many {{arg1, number, ::group-off} файлов} other {{arg1, number, ::group-off} файлов}}",
      "Hello, %s!": "Привет, {arg1}!"
    }

The drafts, which gettext calls fuzzy, are in tmp/new/drafts/ru.json:

    {
      "Save": "Сохранить"
    }

The rules file gives each language's conditions in CLDR's syntax, as in
`{"en": {"one": "i = 1 and v = 0"}}`. CLDR's own plurals.json works too.

A wrong Language header would send a catalog to another language's files. So if none of the folders
in a catalog's path, nor its name without `.po`, is exactly its code, its report begins with a
warning. That doesn't change the exit code, and there's none with `--language`.

    po/sr@latin.po: its Language header says sr, so it goes to sr.json

| Option | Meaning |
|-|-|
| `--template PATH` | Convert against the app's template, and write its source text and a guide. |
| `--fill-varieties` | Fill the gaps in a catalog such as de_AT's from de's. |
| `--max-count N` | Check the counts from 0 to N. A million take about a tenth of a second. |
| `--max-exceptions N` | Allow N exceptions in each category of a message, and not 10. |
| `--language CODE` | Use this in place of the catalog's Language header. |
| `--unflagged plain\|printf\|brace` | Say how to read messages that have no format flag. |
| `--guess-count` | Write `#` for the placeholder that seems to be the count. |

It exits with 0 if everything was carried over, 1 if a translation or a source message was left out,
2 for a mistake in the input, 3 if it couldn't write a file, and 101 if it couldn't print the report.
Read the [limits](#limits) before you ship what it wrote.

## Placeholders
It reads the c, objc, php, javascript, python and python-brace formats.

| Old | New |
|-|-|
| `%s`, `%2$c`, `%(who)s` | `{arg1}`, `{arg2}`, `{who}` |
| `{}`, `{1}`, `{who}` | `{arg1}`, `{arg2}`, `{who}` |
| `%d`, or a `%s` of the same value | `{arg1, number, ::group-off}` |
| `{x}`, if the source text has `{x:,}` and no `{x:d}` | `{x, number, ::precision-unlimited group-off}` |
| `%.2f` | `{arg1, number, ::.00 group-off}` |
| `%'d`, `{:,}` | `{arg1, number, ::precision-unlimited}` |
| `%c`, if the source text also shows that value as an integer | none, so the message is listed |
| `%5d`, `%x`, `%.3s`, `{a.b}`, PHP's `%'`, JavaScript's `%'` or `%f`, and the like | none, so the message is listed |

With no format flag and no `--unflagged`, printf is only a guess. So a message is listed if an ASCII
letter comes straight after a placeholder in either source text, as in "Welcome, %user" or
"%ds left".

The app passes a plural message's count as `count`, as well as each placeholder's value. If the
source text has a placeholder of that name, the count is `count_`. With `--guess-count`, a named
placeholder that became `#` gives the count its name.

## With the app's template
The template is the .pot file that has the app's current source text.

    tmp/main examples/ru.po --rules examples/plurals.json --out tmp/new --template examples/app.pot

This exits with 0. The report begins with the template's left-out messages, if it has any, and its
totals:

    examples/app.pot: 3 source messages, 0 left out
    examples/ru.po: for counts 0 to 1000000, one is form 0 or 3, few is form 1, many is form 2
    examples/ru.po: 2 approved, 1 draft, 0 untranslated, 0 left out

It writes two more files. tmp/new/source/messages.json has the source text, for the app to show where
a translation is missing, a draft or left out. It's right under any language's conditions:

    {
      "%d file": "{count, plural, =1 {{arg1, number, ::group-off} file} other {{arg1, number, ::group-off} files}}",
      "Hello, %s!": "Hello, {arg1}!",
      "Save": "Save"
    }

tmp/new/source/guide.json says how to call each message, in every language. This is its first entry:

      "%d file": {
        "count": "count",
        "arguments": {
          "arg1": "number"
        },
        "notes": [
          "Shown under the list."
        ],
        "places": [
          "list.c:12",
          "list.c:40"
        ]
      },

`count` is the name to pass the count by, or null if there's no plural. Each argument is a "number"
or "text". The notes and places come from the template's `#.` and `#:` lines.

Each translation is converted with the template's plural source text and format flags, and not its
catalog's. It's listed if it isn't in the template, if its source text was left out, or if only one
of the two is plural. "Untranslated" counts the template's messages that a catalog doesn't
translate. The template itself mustn't have a translation.

## Filling a variety from its language
A *variety* is a code such as de_AT, and its language is that code up to the first `_`, `-`, `@` or
`.`. Where de_AT had no approved translation, gettext showed de's. With `--fill-varieties`,
de_AT.json gets those messages too, if a catalog for de is in the same run. The variety's totals still
describe its own catalog, and one more line follows them:

    de_AT.po: 2 filled from de.po

A message is filled if the variety's own entry is absent, untranslated or a draft. The language's
drafts and left-out messages fill nothing, and an approved translation that was left out isn't filled.

A plural message is converted again with the language's formula and the variety's conditions. So it
can differ from the language's where the conditions do, as pt's and pt_PT's do at 0. If it then needs
too many exceptions, it isn't filled, the exit code is 1, and it's listed before the variety's totals:

    pt_PT.po: filling from pt.po:4: left out "day": category other would need 1 exception (the limit is 0): count 0 shows "dia", but count 2 shows "dias"

A code with `@` has up to three fallbacks, in gettext's order: its language with the same `@` ending,
the code without that ending, and its language. For sr_RS@latin, that's sr@latin, sr_RS and sr. The
first in the run whose own catalog has an approved translation decides a gap, and fills it as above,
with its own formula. If that translation was left out, or is listed while filling, no later catalog
fills the gap. Each fallback in the run gets its own lines, in that order.

## Limits
Most of these are things that replural can't see, so its report won't warn you of them.

### Running it again
- **A later run replaces a language's files, and never merges them.** Two catalogs for one language
  are refused in one run, so give each its own `--out`.
- A variety is only filled from catalogs in the same run. If you convert de_AT again without de, its
  filled file is replaced by an unfilled one.
- Rerunning some languages with other options, such as `--guess-count`, can change the guide. The
  other languages' files then no longer match it, so convert them all again.

### Counts
- The rules file has to have the conditions that your new system really uses.
- Negative counts aren't checked, and nor are fractions or counts above `--max-count`. For -1,
  Python's gettext picked "-1 Punkte", and ICU shows "-1 Punkt".
- A form that no checked count uses is dropped, even if it was meant for fractions.
- A formula is read as C reads it, even for a Python app. The two differ on a few, such as `n-1>0`
  and `!n==1`.
- `--guess-count` can pick the wrong placeholder, as in "Line %d has errors", and `#` shows 1000 as
  "1,000". Check its result by hand.
- `--max-exceptions` has no ceiling, but ICU4C can't load a message with more than 32,768 exceptions
  for counts above 32,767.

### What the app has to pass
- **The app has to pass text for each plain placeholder,** such as `{year}`, as the old formatting
  would have shown it. Given the number 2027, ICU would show "2,027".
- It has to pass a whole number for each `%d`, since Python showed 2.7 there as "2", and ICU shows
  "2.7". A `%s` of the same value then shows that whole number too.
- For `%c`, it passes the character and not its code. If a `%s` showed that code too, the message is
  still converted, and both now show the one text that's passed.
- It has to give ICU a plain locale, which a file's name may not be. Given pt_PT.UTF-8 or pt_PT@euro,
  ICU4C uses pt's conditions and not pt_PT's.
- FormatJS needs `ignoreTag`, since `<` is plain text in ICU and isn't quoted.

### How numbers are written
- A number keeps its grouping and its decimal places, but ICU chooses the digits and the decimal
  sign. So a `%d` shows port 8080 as "۸۰۸۰" in Persian.
- ICU rounds its own way. `%.2f` showed 2.675 as "2.67", and ICU shows "2.68".
- A float keeps its value, but not how Python spelled it: 2.0 shows as "2", and 1e-05 as "0.00001".

### Reading messages
- A catalog has to be UTF-8 or ASCII, or else it's refused.
- With no format flag, **a lone "%F" is read as printf,** even if it's a date format, and so is the
  start of "%s_name". `--unflagged plain` avoids that.
- A placeholder can also become text. With no flag, "%s has {count} things" keeps its `%s` and shows
  "{count}" as it's written. With just `no-python-format`, a `%s` is text even in a C app.
- A singular is listed if it uses a position as another type than the plural does, as "%s file" does
  beside "%d files", or "One file in %s" beside "%d files in %s". The reason says that it "matches no
  placeholder". In a template, that leaves out all of the message's translations too.

## What's proved, and what's tested
The proofs start from the entries, formula, conditions and placeholders as they were read, and from
a model of how ICU reads a message, in src/icu_model.stet. So they wouldn't catch a placeholder that
was misread, or refused by mistake. They don't rule out a crash. `stet prove` checks the proofs, and
`stet test --scripts` runs the tests.

### Proved
- **The same wording.** At every checked count, a converted message shows the form that the old
  formula picks. Its text is exactly the same, and each placeholder is in its place, under its new
  name. That goes for a message with no plural too. It isn't proved that a placeholder shows the same
  value as before.
- **Names.** Two placeholders for different values never get the same name. Unless you ask for
  `--guess-count`, none becomes `#`, and no named one shares the count's name.
- **Exceptions.** No category of a translation gets more than the limit. A category is only reported
  if no choice of wording would fit. The reason has the true number of exceptions, and its two
  examples are checked counts in that category that were worded differently.
- **Nothing is lost, or left out without cause.** Every translated entry is written under its key, or
  else listed. It's only listed if its placeholders can't be read, don't suit the source text or
  would share a name, if a form is missing or empty, or if a category needs too many exceptions. With
  a template, it's also listed if it isn't in the template, if its source text was left out, or if
  only one of the two is plural. A `%c` doesn't suit a value that's known to be a number.
- **Source messages.** A source message shows its source text. A plural one shows the singular for 1
  and the plural for every other count, in any language. Each of the template's entries is in both
  the messages and the guide, or else is listed because of its placeholders. A template with a
  translation is refused.
- **One call.** With a template, every message that a run writes takes its count by the guide's name,
  and uses only the guide's arguments, each as the guide's kind. The guide has no argument that the
  source text lacks. This doesn't cover files that an earlier run left.
- **Filling.** A variety is only filled with `--fill-varieties`, and only from its fallbacks' catalogs
  in the same run, in the order above. With no `@`, its language is the only one. Each of a fallback's
  approved messages is filled, or else listed for one of the causes above, unless the variety or an
  earlier fallback has an approved translation for it. Nothing else is filled, no key is filled twice,
  and none of the variety's approved messages is replaced. At every checked count, under the
  variety's conditions, a filled message shows the form that its fallback's formula picks.
- **Drafts.** An entry is a draft if one of its `#,` lines has the word fuzzy, with no obsolete (`#~`)
  line between that and the entry. A draft is never among its catalog's approved messages, and never
  fills a variety.
- **Files.** A language's file is JSON with just its approved messages and any that were filled in.
  Drafts, source messages and the guide only go to their own files. Nothing is saved until
  everything has been converted, and a run that ends without an error has saved every file.

Every run checks that no output is one of the inputs, which include the template. It's proved that
this check comes before each save.

### Only tested
- Reading PO files is only tested. That includes telling which comments are an entry's, other ways to
  write the fuzzy flag, obsolete entries, and finding an entry's notes and places.
- So are reading and evaluating formulas and conditions, and finding a catalog's code and its rules.
- So are telling a message's syntax, which includes listing "%user", reading its placeholders, and
  the guess that `--guess-count` makes.
- So are passing the options on, the files' paths, the exit codes and the report. That includes its
  totals, the reason and the example counts that it gives for a message, and the warning about a
  Language header.
- Only tests show that a sound catalog or template isn't refused as a whole, and that two catalogs for
  one language are refused before they share a file.
- Only tests show that the order of the catalogs changes no file, that the files which aren't filled
  are the very same with and without `--fill-varieties`, and that the fallbacks' order is gettext's.
- Only tests show that the real ICU agrees with the model, and how it formats a number.
- Only tests show that a crash or a failing disk leaves the approved file and each source file whole,
  and that links can't mix up files.

Four sets of tests try the whole conversion:
- src/main_drawn.tests runs the command on random catalogs, templates and rules, and shows the
  messages with a small ICU formatter of its own. It needs no other tools.
- test/reference.py compares what gettext, printf and Python show before with what the real ICU
  shows after, with and without a template, for a filled variety, and for a value that's shown in
  several ways. It's skipped without msgfmt, g++ and ICU's headers.
- test/drafts.py compares the approved messages with those that msgfmt ships, for many arrangements
  of flags, comments and obsolete entries. It's skipped without msgfmt.
- test/headers.py compares the formula that's used with C's and Python's gettext, for repeated and
  misspelled headers. It's skipped without msgfmt and ngettext.
