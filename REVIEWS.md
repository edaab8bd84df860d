# Reviews

## 2027-01-07, at 0f26eaf

### What was tried
- About 3,100 real catalogs, recovered by msgunfmt. 1.5 million lookups through Python's gettext and
  the real ICU gave the same wording before and after.
- Odd placeholders and flags, CRLF, a catalog twice over and one quoted inside another, a catalog cut
  at every byte, and 4,000 damaged ones. Nothing panicked.
- Filling, with drafts, charsets, modifiers and pt_PT's own conditions, and a template whose flags
  differ from the catalog's.
- Pipes, symbolic and hard links, an input inside `--out`, and a full standard output.
- 300,000 plural messages (0.7 s), a 12 MB message, and 300 varieties in one run (6 s).

No bug was found in plural matching, drafts, filling or the handling of files.

### Bugs
Both need one value to be shown in two ways, so they're rare. For each, put the entry under a header
with `Language: de`, and run `tmp/main de.po --rules rules.json --out new` with the rules `{"de": {}}`.

**1. A `%c` shows the character's code, if the message also shows that value by `%d`.**

    #, python-format
    msgid "Key %(k)c (code %(k)d)"
    msgstr "Taste %(k)c (Code %(k)d)"

- Right answer: given 65, the old message shows "Taste A (Code 65)". By rule 5, the new one has to
  show that too, or else be listed, with exit code 1.
- What it did: it exited with 0, listed nothing, and wrote
  `Taste {k, number, ::group-off} (Code {k, number, ::group-off})`. ICU shows "Taste 65 (Code 65)",
  and fails if it's given "A".
- The same happens to `%1$c` with `%1$d` in c-format, and to a template's source message.

**2. A `{x}` loses its decimals after the sixth, if the message also has `{x:,}`.**

    #, python-brace-format
    msgid "Rate {x} ({x:,})"
    msgstr "Kurs {x} ({x:,})"

- Right answer: given 0.00012345, the old message shows all eight decimals in both places. So should
  the new one, by rule 5 and NOTES.md's "decimal places are kept", or else it should be listed.
  README.md only asks for a whole number for `%d`.
- What it did: it exited with 0, and wrote
  `Kurs {x, number, ::group-off} ({x, number, ::precision-unlimited})`. ICU shows
  "Kurs 0,000123 (0,00012345)".

### For the owner to decide
These follow README.md, NOTES.md or the ticket, but could hurt. Each was seen. All but the last exit
with 0 and give no warning.

1. **With no format flag, a word after `%` can become a placeholder.** "Willkommen, %user", as Drupal
   writes it, becomes `Willkommen, {arg1, number, ::group-off}ser`. So do "%title", "100%free" and
   the date format "%F". `--unflagged plain` avoids it. Should such guesses be listed, or counted?
2. **A placeholder can become text.** With no flag, "%s hat {count} Dinge" keeps its `%s` but shows
   "{count}" as it's written. With just `no-python-format`, "%s gut" shows "%s", even in a C app.
3. **A variety whose language isn't found gets no filling.** Running de_AT.po alone with
   `--fill-varieties` replaces its filled file with an unfilled one. Nor does a catalog for de.UTF-8
   fill de_AT.UTF-8. The only sign is a missing line in the report.
4. **sr_RS@latin is filled in Cyrillic** from sr, even if the run has sr@latin (open in NOTES.md).
5. **A fraction for `%d` can't always be made right by the app.** "%(t)s s (etwa %(t)d)" showed 2.7 as
   "2.7 s (etwa 2)". It now shows "2 s (etwa 2)" for a whole number, or else "2,7 s (etwa 2,7)".
6. **A number passed for a plain placeholder is grouped,** so the year 2027 shows as "2.027" in German.
   And `%.2f` shows 2.675 as "2,68", where it was "2.67", which matters for prices.
7. **`--guess-count` can show the wrong number.** For 3 errors in line 40, "Zeile %d hat Fehler"
   shows "Zeile 3 hat Fehler".
8. **A very high `--max-exceptions` can write a message that ICU4C can't load,** as 89999 did.
9. **A variety's plural with an empty form 0 is listed and not filled,** so its users get the source
   text where they had the language's (open in NOTES.md).
