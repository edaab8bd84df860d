# Reviews
Since these were written, both bugs and gap 4 have been mended. So has gap 1, but for a lone "%F".
Gap 10 now gets a warning, and gap 9 is a rule in NOTES.md. The other gaps stay as they are.

## 2027-01-07, at 0f26eaf

### What was tried
- About 3,100 real catalogs, recovered by msgunfmt. 1.5 million lookups through Python's gettext and
  the real ICU gave the same wording before and after.
- Odd placeholders and flags, CRLF, a catalog twice over and one quoted inside another, a catalog cut
  at every byte, and 4,000 damaged ones. Nothing panicked.
- Filling, with drafts, charsets, modifiers and pt_PT's own conditions, and a template whose flags
  differ from the catalog's.
- Pipes, symbolic and hard links, an input inside `--out`, and a full standard output.
- 300,000 plural messages (0.7 s), a 12 MB message, and 300 varieties in one run (6 s).

No bug was found in plural matching, drafts, filling or the handling of files.

### Bugs
Both need one value to be shown in two ways, so they're rare. For each, put the entry under a header
with `Language: de`, and run `tmp/main de.po --rules rules.json --out new` with the rules `{"de": {}}`.

**1. A `%c` shows the character's code, if the message also shows that value by `%d`.**

    #, python-format
    msgid "Key %(k)c (code %(k)d)"
    msgstr "Taste %(k)c (Code %(k)d)"

- Right answer: given 65, the old message shows "Taste A (Code 65)". By rule 5, the new one has to
  show that too, or else be listed, with exit code 1.
- What it did: it exited with 0, listed nothing, and wrote
  `Taste {k, number, ::group-off} (Code {k, number, ::group-off})`. ICU shows "Taste 65 (Code 65)",
  and fails if it's given "A".
- The same happens to `%1$c` with `%1$d` in c-format, and to a template's source message.

**2. A `{x}` loses its decimals after the sixth, if the message also has `{x:,}`.**

    #, python-brace-format
    msgid "Rate {x} ({x:,})"
    msgstr "Kurs {x} ({x:,})"

- Right answer: given 0.00012345, the old message shows all eight decimals in both places. So should
  the new one, by rule 5 and NOTES.md's "decimal places are kept", or else it should be listed.
  README.md only asks for a whole number for `%d`.
- What it did: it exited with 0, and wrote
  `Kurs {x, number, ::group-off} ({x, number, ::precision-unlimited})`. ICU shows
  "Kurs 0,000123 (0,00012345)".

### For the owner to decide
These follow README.md, NOTES.md or the ticket, but could hurt. Each was seen. All but the last exit
with 0 and give no warning.

1. **With no format flag, a word after `%` can become a placeholder.** "Willkommen, %user", as Drupal
   writes it, becomes `Willkommen, {arg1, number, ::group-off}ser`. So do "%title", "100%free" and
   the date format "%F". `--unflagged plain` avoids it. Should such guesses be listed, or counted?
2. **A placeholder can become text.** With no flag, "%s hat {count} Dinge" keeps its `%s` but shows
   "{count}" as it's written. With just `no-python-format`, "%s gut" shows "%s", even in a C app.
3. **A variety whose language isn't found gets no filling.** Running de_AT.po alone with
   `--fill-varieties` replaces its filled file with an unfilled one. Nor does a catalog for de.UTF-8
   fill de_AT.UTF-8. The only sign is a missing line in the report.
4. **sr_RS@latin is filled in Cyrillic** from sr, even if the run has sr@latin (open in NOTES.md).
5. **A fraction for `%d` can't always be made right by the app.** "%(t)s s (etwa %(t)d)" showed 2.7 as
   "2.7 s (etwa 2)". It now shows "2 s (etwa 2)" for a whole number, or else "2,7 s (etwa 2,7)".
6. **A number passed for a plain placeholder is grouped,** so the year 2027 shows as "2.027" in German.
   And `%.2f` shows 2.675 as "2,68", where it was "2.67", which matters for prices.
7. **`--guess-count` can show the wrong number.** For 3 errors in line 40, "Zeile %d hat Fehler"
   shows "Zeile 3 hat Fehler".
8. **A very high `--max-exceptions` can write a message that ICU4C can't load,** as 89999 did.
9. **A variety's plural with an empty form 0 is listed and not filled,** so its users get the source
   text where they had the language's (open in NOTES.md).

## 2027-01-07, a second review, at ea78b05
No new bug was found. The code hasn't changed, so the two bugs and nine gaps above still stand.

### What was tried
- All 219 languages of ICU 72, as one CLDR plurals.json, against 41 different real formulas.
  9.5 million lookups through the real ICU gave the old wording.
- 1,500 drawn formulas against glibc's ngettext, and about 1,100 drawn conditions against ICU's own
  reader. All agreed.
- A template of 1,900 messages that xgettext took from Python's library, against Python's formatting.
- Malformed rules files, deeply nested formulas, the options' extremes, odd language codes and file
  names, CR line ends, a message with 20,000 placeholders, and `--guess-count` with a decimal count.
- Four runs at once into one folder, some of them killed, and a failing sync. Every file stayed whole.

### For the owner to decide
These go on from the list above. Each was seen, and none is ruled out by README.md or NOTES.md, except
perhaps 13. All but the last exit with 0 and give no warning.

10. **A wrong Language header replaces another language's file.** gettext went by the folder, so such
    headers went unnoticed: of 3,668 real catalogs, 54 disagree with their folder. GLib's sr@latin
    says `sr`, so converting sr.po and then sr@latin.po, in two runs, turns sr.json from Cyrillic to
    Latin. A Tamil catalog became en_ZA.json. Should the report name each file that's written?
11. **A second catalog for one language erases the first, if it's in a later run.** Converting a
    German catalog and then the app's German djangojs.po into one folder leaves only the latter's
    messages in de.json. An empty file with `--language de` leaves `{}`.
12. **A rerun of some languages can break the rest.** Convert de and nl with a template that has
    "One file" and "%(n)d files", and then de alone with `--guess-count`. The guide now names the
    count `n`, but nl.json still wants `count`. Called as the guide says, it shows just "{count}".
13. **A formula is read as C reads it, even for a Python app.** With `plural=n-1>0`, Python's gettext
    showed "0 fichier", C's showed "0 fichiers", and the new message follows C. They differ on
    `!n==1` too. Other headers that the two read differently are refused, and rule 1 suggests the
    same here. None of 120 real Plural-Forms headers has a minus or a lone `!`.
14. **A form that no checked count uses is dropped, even if the app will need it.** Where a Russian
    catalog has a fourth form for fractions, `other` still gets the third, and 1.5 shows
    "1,5 файлов". A Czech catalog with no Plural-Forms loses its third form. Should these be counted?
15. **Negative counts aren't checked.** For -1, Python's gettext picked "-1 Punkte", and ICU shows
    "-1 Punkt".
16. **A `%d` takes the language's own digits,** so port 8080 shows as "۸۰۸۰" in Persian. The old
    catalogs asked for that by `%Id`, and had 8080 otherwise. That matters where a user types it in.
17. **A file's name may not work as the locale.** pt_PT.UTF-8.json and pt_PT@euro.json are converted
    for pt_PT's conditions. But ICU4C, given either name as it stands, uses pt's, and shows "dia" for
    0 where it was "dias". The app has to pass plain pt_PT.
18. **A singular with `%s` is listed if the plural has `%d` there,** as in python-format's "%s file"
    and "%d files". The reason is puzzling: `arg1 in "%s Datei" matches no placeholder of the source
    text`. The same message with `%(n)s` and `%(n)d` is converted.
