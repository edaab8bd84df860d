# Notes

## Rules that must always hold
1. At every whole count in the checked range, a converted message shows the wording it showed before.
2. A draft translation never becomes an approved one.
3. No translation vanishes silently: each one is either written or listed with the reason.
4. No category gets more exceptions than I allowed. One that would need more is reported, with a
   count that really shows the problem. The limit doesn't apply to a source message's `=1`.
5. Text stays text and placeholders stay placeholders: an apostrophe, a brace or a `#` in a
   translation is shown as it was, and each placeholder shows the same value, or else the message is
   listed. That holds within README.md's limits.
6. My input files, the template among them, are never overwritten, and a mistake in one of them
   changes no output.
7. One call works in every language. With a template, every message that's written, drafts included,
   takes its count by the guide's name and uses only the guide's arguments, each as the guide's kind.
8. At every whole count, under any language's conditions, a source message shows the wording that
   gettext showed with no translation.
9. Filling only adds. A variety's own messages, and every other file, are as they'd be without
   `--fill-varieties`.
10. The order of the catalogs changes no written file.
11. A filled gap shows the wording that gettext showed there, among the catalogs that may fill it.

## Other rules that a user would notice
- The old catalogs are gettext PO files, the new ones are JSON files of ICU messages, and the
  conditions are in CLDR's plural rule syntax.
- The counts from 0 to 1,000,000 are checked, and more than 10 exceptions in one category of one
  message are too many. Options change both. `--max-exceptions` has no ceiling, though a limit in
  the thousands can allow a message that ICU4C can't load.
- A message that can't be carried over is listed and left out, since a nearly right one would break
  rule 1.
- The way a number is written isn't part of the wording. Grouping and decimal places are kept, but
  ICU chooses the digits ("١٢" in Egypt) and the decimal sign, and rounds its own way: `%.2f` showed
  2.675 as "2.67", and ICU shows "2.68".
- The app has to pass text for each plain placeholder. Where the value must be a number, because the
  source text also shows it as an integer or by `{x:,}`, it's written as an ungrouped one. It keeps
  all of its decimals, unless the source text shows it as an integer, as `{x:d}` and `{x:,d}` do.
- No placeholder is taken to be the count, and the app passes the count separately. `--guess-count`
  gives shorter messages, but can break rule 5. It takes one named `count`, or else the plural source
  text's only integer, provided that the singular lacks it, or follows it with other words, or is the
  very same text with no other placeholder.
- A message's key is its msgid, unchanged. A context goes before it, joined by U+0004 as in gettext.
- Untranslated entries are counted and not written. Obsolete entries are dropped, and so are
  comments, but for a template's notes and places.
- A fuzzy header doesn't make the messages drafts, as with msgfmt.
- An entry is a draft if any of its lines of flags says fuzzy, though some versions of msgfmt only
  read the last. A catalog is refused if such a line ends in a backslash, since tools disagree on it.
- Each run replaces both files of each language that it converts, even with empty ones, and leaves
  other files alone. Each file is replaced whole, but a crash can fall between two files.
- The warning about a Language header goes by the path as it was given, split at each `/`. So app.po
  gets one even if the working folder is de, and so does de-CH.po with the header de_CH.
- Two catalogs for one language are refused, since they'd share a file.
- A catalog has to be UTF-8 or ASCII. One that defines a message twice is refused.
- With no Plural-Forms header, the formula is gettext's default, `n != 1`. If the header has a
  formula somewhere else, as after a missing line break, a catalog that needs it is refused. So is
  one with two different formulas, or with one that C's gettext ignored, as it does `plural = …`.
- A variety such as pt_BR or sr@latin uses its language's rules unless it has its own. A charset,
  as in pt_PT.UTF-8, is ignored.
- If a catalog has translated plural messages, it's a mistake in the input for its rules to be
  missing, for two conditions to hold at a checked count, or for the formula to divide by zero or go
  beyond nplurals there.
- A category takes the wording that most of its counts show, and in a tie, that of the highest count.
- A category that no checked count has is omitted. But ICU requires `other`, which then takes the
  commonest wording. Fractions aren't checked, since gettext has none.
- A form that no checked count uses is dropped. If one that's used is missing or empty, or form 0 is
  empty, the message is listed.
- A translation is listed if it uses a placeholder that its source text lacks, or has as another
  type, or if either text has one with no equivalent. Showing a decimal as text has none, and nor
  has showing by `%c` a value that the source text also shows as an integer, or that `--guess-count`
  takes for the count. Where the source text has only `%d`, a `%c` is listed as another type.
- A value that's shown by both `%c` and `%s` is converted, since nothing says that it's a number.
- A message is listed if two of its values would get one name, as `{0}` and `{arg1}` would.
- With no format flag, a message is printf if its source texts read as that, with no ASCII letter
  straight after a placeholder, and plain if nothing in it looks like a placeholder. Otherwise it's
  listed. A `possible-…-format` flag counts as a format flag. A `no-…-format` flag makes text of its
  own kind of placeholder, percents or braces, and says nothing about the other kind.
- `<` isn't quoted, since it's plain text in ICU. FormatJS needs `ignoreTag` to read it that way.

### With a template
- It's read like a catalog, but needs no language, formula or conditions, and its fuzzy flags mean
  nothing. A translation in it, even of one form, is a mistake in the input. Its header and its
  obsolete entries aren't translations.
- Each run replaces source/messages.json and source/guide.json, even with empty ones. It's a mistake
  in the input for the source folder to lead to the approved or the draft messages.
- Source text is converted as a translation would be, with the same options. A plural has just the
  branches `=1` and `other`, even if they're alike. A message that can't be converted is listed, is
  in neither file, and makes the exit code 1.
- That goes for a message whose singular alone can't be converted, as in "One file in %s" and
  "%d files in %s", and it takes all of its translations with it.
- An empty source text is no mistake. An empty `msgid_plural`, or an empty `msgid` with a context, is
  written, since gettext showed it.
- The guide has each source message's count, arguments, notes and places. A `#` adds no argument. The
  comments of the header or of an obsolete entry aren't the next entry's. A blank note is kept, and
  so is a repeated place. Only ASCII white space is trimmed, or parts places.
- A translation is converted with the template's plural source text and format flags, and with its
  own forms and its own fuzzy flag. Before that, it's listed if it isn't in the template, or else if
  its source text was left out, or else if only one of the two is plural.
- A translated plural message needs its catalog's formula and rules even if it's listed for one of
  those reasons.
- "Untranslated" counts the template's messages, left-out ones too, for which the catalog has no
  translation. A draft is one, and so is one that's listed. Source text is never filled into a
  language's files.
- The report begins with the template's left-out messages, and the number that were written.

### With --fill-varieties
- A variety's language is its code up to the first `_`, `-`, `@` or `.`, and its ending is all from
  the first `@`. With an ending, its fallbacks are its language with that ending, its code without
  the ending, and its language. Otherwise its language is the only one. It's never its own fallback,
  and none is tried twice.
- Only this run's catalog with exactly a fallback's code fills it, so DE doesn't fill de_AT, and
  sr_RS doesn't fill sr_RS.UTF-8@latin.
- A gap is a key for which the variety's own entry is absent, untranslated or a draft, even a
  left-out one. The first fallback whose own catalog has an approved translation decides it. What
  was filled into a fallback doesn't count.
- The variety's approved file has its own messages, and then each fallback's in turn. Its drafts file
  stays as it is, so a key can be in both.
- A fallback's drafts and left-out messages fill nothing, even where they'd suit the variety's
  conditions. An approved translation that was left out, of the variety or of a fallback, keeps any
  later catalog from filling that key. That includes a plural one with an empty form 0, though msgfmt
  dropped it. Emptying its other forms gets it filled.
- A filled plural message follows its fallback's formula, as gettext did, and the variety's
  conditions, so it can differ from the fallback's own. One that then needs too many exceptions is
  listed before the variety's totals, isn't filled by any catalog, and makes the exit code 1.
- If there's a plural message to fill, it's a mistake in the input for the variety's rules to be
  missing, or for two of its conditions to hold at a checked count. sr_RS@latin's are its own,
  sr_RS's or sr's, and never sr@latin's.
- A variety's totals describe its own catalog. They're followed by the number that were filled from
  each fallback in the run, even if that's 0. Those lines, and the ones that list what couldn't be
  filled, are in the fallbacks' order.
