# Notes

## Open questions about the spec
- **Which two systems?** The spec names neither. The old catalogs are taken to be gettext PO files,
  the new ones JSON files of ICU messages, and the conditions to be in CLDR's plural rule syntax.
- **Which counts are checked, and how many exceptions are too many?** 0 to 1,000,000, and more than
  10 in one category of one message. Options change both.
- **Is a message that can't be carried over still written?** No. It's listed and left out, since a
  nearly right one would break rule 1.

## Rules that must always hold
1. At every whole count in the checked range, a converted message shows the wording it showed before.
2. A draft translation never becomes an approved one.
3. No translation vanishes silently: each one is either written or listed with the reason.
4. No category gets more exceptions than I allowed. One that would need more is reported, with a
   count that really shows the problem.
5. Text stays text and placeholders stay placeholders: an apostrophe, a brace or a `#` in a
   translation is shown as it was, and each placeholder shows the same value.
6. My input files are never overwritten, and a mistake in one of them changes no output.
