# Notes

## Open questions about the spec
- **Which two systems?** The spec names neither. The old catalogs are taken to be gettext PO files,
  the new ones JSON files of ICU messages, and the conditions to be in CLDR's plural rule syntax.
- **Which counts are checked, and how many exceptions are too many?** 0 to 1,000,000, and more than
  10 in one category of one message. Options change both. Should `--max-exceptions` have
  a ceiling? It has none, so a limit in the thousands can allow a message that ICU4C can't load.
- **Is a message that can't be carried over still written?** No. It's listed and left out, since a
  nearly right one would break rule 1.
- **Is the way a number is written part of the wording?** It's taken not to be. Grouping and
  decimal places are kept, but ICU chooses the digits ("١٢" in Egypt) and the decimal sign, and
  rounds its own way: `%.2f` showed 2.675 as "2.67", and ICU shows "2.68". The alternative is to
  make every number a plain placeholder, which the app would have to format.
- **Can the app pass text for each plain placeholder?** It has to. `%s` and `{year}` take any value,
  a catalog doesn't say which, and no ICU placeholder shows both text and numbers unchanged: given
  the number 2027, `{year}` shows "2.027" in German. Where the value must be a number, because
  the source text also shows it as an integer, it's written as an ungrouped one.
- **Which placeholder is the count?** A PO file doesn't say, so none is taken to be, and the app
  passes the count separately. `--guess-count` gives shorter messages, but can break rule 5. It takes
  one named `count`, or else the plural source text's only integer, provided that the singular lacks
  it, or follows it with other words, or is the very same text with no other placeholder.

## Rules that must always hold
1. At every whole count in the checked range, a converted message shows the wording it showed before.
2. A draft translation never becomes an approved one.
3. No translation vanishes silently: each one is either written or listed with the reason.
4. No category gets more exceptions than I allowed. One that would need more is reported, with a
   count that really shows the problem.
5. Text stays text and placeholders stay placeholders: an apostrophe, a brace or a `#` in a
   translation is shown as it was, and each placeholder shows the same value.
6. My input files are never overwritten, and a mistake in one of them changes no output.

## Other rules that a user would notice
- A message's key is its msgid, unchanged. A context goes before it, joined by U+0004 as in gettext.
- Untranslated entries are counted and not written. Obsolete entries and comments are dropped. For a
  catalog of the source language, fill one in with `msgen` and convert that.
- A fuzzy header doesn't make the messages drafts, as with msgfmt.
- An entry is a draft if any of its lines of flags says fuzzy, though some versions of msgfmt only
  read the last. A catalog is refused if such a line ends in a backslash, since tools disagree on it.
- Each run replaces both files of each language that it converts, even with empty ones, and leaves
  other files alone. Each file is replaced whole, but a crash can fall between two files.
- Two catalogs for one language are refused, since they'd share a file.
- A catalog has to be UTF-8 or ASCII. One that defines a message twice is refused.
- With no Plural-Forms header, the formula is gettext's default, `n != 1`. If the header has a
  formula somewhere else, as after a missing line break, a catalog that needs it is refused. So is
  one with two different formulas, or with one that C's gettext ignored, as it does `plural = …`.
- A variety such as pt_BR or sr@latin uses its language's rules unless it has its own. A charset,
  as in pt_PT.UTF-8, is ignored.
- If a catalog has translated plural messages, it's a mistake in the input for its rules to be
  missing, for two conditions to hold at a checked count, or for the formula to divide by zero or go
  beyond nplurals there.
- A category takes the wording that most of its counts show, and in a tie, that of the highest count.
- A category that no checked count has is omitted. But ICU requires `other`, which then takes the
  commonest wording. Fractions aren't checked, since gettext has none.
- A form that no checked count uses is dropped. If one that's used is missing or empty, or form 0 is
  empty, the message is listed.
- A translation is listed if it uses a placeholder that its source text lacks, or has as another
  type, or if either text has one with no equivalent. Showing a decimal as text has none.
- A message is listed if two of its values would get one name, as `{0}` and `{arg1}` would.
- With no format flag, a message is printf if its source text reads as that, and plain if nothing in
  it looks like a placeholder. Otherwise it's listed. A `no-…-format` flag makes text of its own
  kind of placeholder, percents or braces, and says nothing about the other kind.
- `<` isn't quoted, since it's plain text in ICU. FormatJS needs `ignoreTag` to read it that way.
