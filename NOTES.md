# Notes

## Rules that must always hold
1. A message shows the wording that gettext showed. For a translation that's at every whole count in
   the checked range, and for a filled gap it's among the catalogs that may fill it. For a source
   message it's at every whole count, under any language's conditions.
2. A draft translation never becomes an approved one.
3. No translation vanishes silently: each one is either written or listed with the reason.
4. No category gets more exceptions than I allowed. One that would need more is reported, with a
   count that really shows the problem. The limit doesn't apply to a source message's `=1`.
5. Text stays text and placeholders stay placeholders: an apostrophe, a brace or a `#` in a
   translation is shown as it was, and each placeholder shows the same value, or else the message is
   listed. That holds within README.md's limits.
6. My input files, the template among them, are never overwritten, and a mistake in one of them
   changes no output.
7. One call works in every language. With a template, every message that's written, drafts included,
   takes its count by the guide's name and uses only the guide's arguments, each as the guide's kind.
8. Filling only adds. A variety's own messages, and every other file, are as they'd be without
   `--fill-varieties`.
9. The order of the catalogs changes no written file.

## Other rules, which SPEC.md and README.md don't give

### Catalogs and files
- A message's key is its msgid, unchanged. A context goes before it, joined by U+0004 as in gettext.
  A catalog that defines a key twice is refused.
- Untranslated entries are counted and not written. Obsolete entries are dropped, and so are a
  catalog's comments. The comments of the header or of an obsolete entry aren't the next entry's, so
  a fuzzy header doesn't make the messages drafts.
- A catalog is refused if a line of flags ends in a backslash, since tools disagree on it.
- A run writes each of its files even if it's empty, and leaves other files alone. Each is replaced
  whole, but a crash can fall between two files.
- The warning about a Language header goes by the path as it was given, split at each `/`. So app.po
  gets one even if the working folder is de, and so does de-CH.po with the header de_CH.

### Plurals
- With no Plural-Forms header, the formula is gettext's default, `n != 1`. If the header has a
  formula somewhere else, as after a missing line break, a catalog that needs it is refused. So is
  one with two different formulas, or with one that C's gettext ignored, as it does `plural = …`.
- A code with no conditions of its own loses parts from its end until it finds some. So sr_RS@latin's
  are its own, sr_RS's or sr's, and never sr@latin's. A charset, as in pt_PT.UTF-8, is ignored.
- If a catalog has a translated plural message, even one that's listed, or a variety has one to fill,
  it needs a formula and conditions. It's then a mistake in the input for the conditions to be
  missing, for two to hold at a checked count, or for the formula to divide by zero or go beyond
  nplurals there.
- A category takes the wording that most of its counts show, and in a tie, that of the highest count.
- A category that no checked count has is omitted. But ICU requires `other`, which then takes the
  commonest wording.
- A message is listed if a form that a checked count uses is missing or empty, or if form 0 is empty.

### Placeholders
- A translation is listed if it uses a placeholder that its source text lacks or has as another
  type, as a `%c` is beside just a `%d`. It's also listed if it shows a decimal as text, or shows by
  `%c` a value that `--guess-count` takes for the count.
- `--guess-count` takes a placeholder named `count`, or else the plural source text's only integer,
  provided that the singular lacks it, or follows it with other words, or is the very same text with
  no other placeholder.
- With no format flag, a message is printf if its source texts read as that, and plain if nothing in
  it looks like a placeholder. Otherwise it's listed. A `possible-…-format` flag counts as a format
  flag. A `no-…-format` flag makes text of its own kind of placeholder, percents or braces, and says
  nothing about the other kind.

### With a template
- It's read like a catalog, but needs no language, formula or conditions, and its fuzzy flags mean
  nothing. A single form counts as a translation in it, but its header and obsolete entries don't.
- It's a mistake in the input for the source folder to lead to the approved or the draft messages.
- Source text is converted as a translation would be, with the same options. A plural has just the
  branches `=1` and `other`, even if they're alike. An empty `msgid_plural`, or an empty `msgid` with
  a context, is written, since gettext showed it.
- In the guide, a `#` adds no argument. A blank note is kept, and so is a repeated place. Only ASCII
  white space is trimmed, or parts places.
- A translation that doesn't fit the template gets the first reason that applies, in README.md's
  order, ahead of any other.
- "Untranslated" includes the template's left-out messages. A draft counts as a translation, and so
  does one that's listed.

### With --fill-varieties
- A code's `@` ending is all from its first `@`. A code is never its own fallback, and none is tried
  twice.
- Only a catalog with exactly a fallback's code fills it, so DE doesn't fill de_AT, and de.UTF-8
  doesn't fill de_AT.UTF-8.
- A variety's draft is a gap even if it was left out. Its approved file has its own messages, and
  then each fallback's in turn, so a key can be both there and among its drafts.
- A fallback's left-out message fills nothing, even where it would suit the variety's conditions.
- An approved plural with an empty form 0 keeps its key from being filled, though msgfmt dropped it.
  Emptying its other forms gets it filled.
- A fallback in the run gets its line in the report even if it filled nothing.
