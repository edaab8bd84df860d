import ./fixtures { russian_header, survey_of }
import ./formula

fn plain(source: Str, translation: Str, flags: [Text] = []) -> Text {
  convert_plain(Entry { line: 1, flags, source, forms: [translation] }, Options {})
}

// `sources` and `forms` are separated by |.
fn plural(
  sources: Str,
  forms: Str,
  header: Str = formula.default_header,
  language: Str = "en",
  options: Options = Options {},
) -> Text {
  (source, some(source_plural)) = sources.cut('|') else panic("two sources are needed")
  entry = Entry { line: 1, source, source_plural, forms: forms.split('|').map(form => "{form}") }
  convert_plural(entry, survey_of(header, language), options)
}

fn guessed(sources: Str, forms: Str) -> Text {
  plural(sources, forms, options: Options { guess_count: true })
}

test "a plain message may reorder or drop the source's placeholders" {
  expect plain("%s likes %s", "%2$s plaît à %1$s") == `{arg2} plaît à {arg1}`
  expect plain("Hello %s", "C'est #1") == "C''est #1"
  expect plain(`Hi {who}`, `{who}!`, ["python-brace-format"]) == `{who}!`
}

test "a translation can't use a value that the app doesn't pass" {
  expect plain("%s", "%s %s") fails Unfaithful {
    reason: `arg2 in "%s %s" matches no placeholder of the source text`,
  }

  expect plain("%s: %d", "%d: %s") fails Unfaithful { .. }
  expect plain("%(user)s", "%(usuario)s") fails Unfaithful { .. }
  expect plural("a file in %s|%d files in %s", "in %s|%d in %s") fails Unfaithful { .. }
}

test "a placeholder with no equivalent is named" {
  expect plain("%d", "%02d") fails Unfaithful { reason: `the placeholder "%02d" has no equivalent` }
}

test "PHP's and JavaScript's placeholders aren't given C's meaning" {
  expect plain("%f km", "%f km", ["javascript-format"]) fails Unfaithful { .. }
  expect plain("%'.10f", "%'.10f", ["php-format"]) fails Unfaithful { .. }
}

test "a printf placeholder is converted just where its language reads it as C does" {
  (flag, as_in_c) = each(
    ("c-format", "s d f .2f 'd 'f '.2f"),
    ("php-format", "s d f .2f"),
    ("javascript-format", "s d .2f"),
  )
  style = each("s", "d", "f", ".2f", "'d", "'f", "'.2f")
  text = "{each("", "%%", "%%f %%'")}%{each("", "1$")}{style}"
  flags: List<Text> = ["{each("", "possible-")}{flag}", each("no-wrap", "c-format")]
  if as_in_c.words().has(style) {
    expect plain(text, text, flags) == plain(text, text, ["c-format"])
  } else {
    expect plain(text, text, flags) fails Unfaithful { .. }
  }
}

test "two values never end up with one name" {
  clash = "two of its placeholders would both be called arg1"
  expect plain(`{0} {arg1}`, `{arg1} {0}`, ["python-brace-format"]) fails Unfaithful {
    reason: clash,
  }

  expect plural("%(arg1)s file|%d files", "%(arg1)s a|%d b") fails Unfaithful { reason: clash }
  expect plain(`{1} {arg1}`, `{arg1} {1}`, ["python-brace-format"]) == `{arg1} {arg2}`
}

test "a message whose syntax is in doubt is refused, with advice" {
  expect plain("%1", "%1", ["qt-format"]) fails Unfaithful {
    reason: "qt-format placeholders aren't supported",
  }

  expect plain("a", "b", ["c-format", "python-brace-format"]) fails Unfaithful {
    reason: "its format flags contradict each other",
  }
}

test "a placeholder isn't written as text for want of a flag" {
  expect plain(`5% of {name}`, `5% von {name}`, ["no-python-format"]) fails Unfaithful { .. }
  expect plain(`{0,number} files`, `{0,number} Dateien`) fails Unfaithful { .. }
  expect plural("byte|bytes", "Byte|%3u Bytes") fails Unfaithful { .. }
}

test "the count's placeholder becomes # if the user asks for a guess" {
  expect guessed("%s: %d file|%s: %d files", "%s: one|%s: #%d")
    == `{count, plural, one {{arg1}: one} other {{arg1}: '#'#}}`
  expect guessed("a file|%(n)d files", "%(n)d a|%(n)d b") == `{n, plural, one {# a} other {# b}}`
  expect guessed("%(count)s/%(of)d|%(count)s/%(of)d", "%(count)s|b")
    == `{count, plural, one {#} other {b}}`
  expect guessed("%d more|%d more", "%d a|%d b") == `{count, plural, one {# a} other {# b}}`
}

test "a number that may not be the count stays an argument" {
  sources = each(
    "Error in line %d|Errors in line %d",
    "%d of %d file|%d of %d files",
    "%d: %s file|%d: %s files",
  )
  expect guessed(sources, "%d|b") == `{count, plural, one {{arg1, number, ::group-off}} other {b}}`
  expect plural("%d file|%d files", "%d|b")
    == `{count, plural, one {{arg1, number, ::group-off}} other {b}}`
}

test "a value that the app has to pass as a number stays ungrouped where it was shown as text" {
  expect plain("%(year)s %(year)d", "%(year)s") == `{year, number, ::group-off}`
}

fn braced(source: Str, translation: Str) -> Text {
  plain(source, translation, ["python-brace-format"])
}

test "a plain placeholder keeps all its decimals, unless the source text shows that it's whole" {
  expect braced(each(`{x} {x:,}`, `{x:,} {x:.2f} {x}`, `{x} {x:,} {y:d}`), `{x}`)
    == `{x, number, ::precision-unlimited group-off}`
  expect braced(each(`{x} {x:d}`, `{x} {x:,d}`, `{x} {x:,} {x:d}`), `{x}`)
    == `{x, number, ::group-off}`
  expect plain("%(x)s %(x)'d", "%(x)s") == `{x, number, ::group-off}`
}

test "a number that's only grouped can stand in for an integer, and be guessed to be the count" {
  expect braced(each(`{x:d}`, `{x:,}`), each(`{x:,d}`, `{x:,}`))
    == `{x, number, ::precision-unlimited}`

  options = Options { unflagged: :brace, guess_count: true }
  expect plural(each(`a file|{n:,} files`, `{n:,d} more|{n:,} more`), `{n:,}|b`, options: options)
    == `{n, plural, one {#} other {b}}`
  expect plural(`Error in line {n:,}|Errors in line {n:,d}`, `{n:,}|b`, options: options)
    == `{count, plural, one {{n, number, ::precision-unlimited}} other {b}}`
}

test "a number that the singular repeats is only guessed to be the count if it's all the same" {
  options = Options { unflagged: :brace, guess_count: true }
  counted = each(`{n:d} a|{n:,} a`, `{n:,} a|{n:,} b`, `{m:,} a|{n:,} a`, `x {n:,} a|x {n:,d} a`)
  expect plural(counted, `{n:,}|b`, options: options) == `{n, plural, one {#} other {b}}`

  uncounted = each(`x {n:,d} a|y {n:,} a`, `{n:,} a{m}|{n:,} a`, `{n:,} a|{n:,} a{m}`)
  expect plural(uncounted, `{n:,}|b`, options: options).starts_with(`{count, plural, one {{n, `)
}

test "`count` is a name like any other, and the real count gives way to it" {
  expect plural(each("%(count)s file|files", "%(count)s a|%(count)s b"), "%(count)s|b")
    == `{count_, plural, one {{count}} other {b}}`
  expect plural("%(count_)s|%(count)s", "a|b") == `{count__, plural, one {a} other {b}}`
  expect plain("%(count)s", "%(count)s") == `{count}`
}

test "a decimal that's shown as text is refused, since ICU would round it" {
  expect plain("%(x)s %(x).1f", "%(x).1f") == `{x, number, ::.0 group-off}`
  expect plain("%(x)s %(x).1f", "%(x)s") fails Unfaithful {
    reason: `x in "%(x)s" shows a decimal as text, which has no equivalent`,
  }
}

test "a character is text, unless its value is known to be a number" {
  expect plain(each("%c", "%s"), each("%c", "%lc", "%s")) == `{arg1}`
  expect plain("%(k)c %(k)d", "%(k)s") == `{k, number, ::group-off}`

  refusal = `count in "%(count)c" shows a number as a character, which has no equivalent`
  expect plural("%(count)c|%(count)d", "a|%(count)c") fails Unfaithful { reason: refusal }
  expect guessed("a|%(count)c", "a|%(count)c") fails Unfaithful { reason: refusal }
}

test "a character can't stand in for an integer, or show a decimal" {
  expect plain("%d", "%c") fails Unfaithful {
    reason: `arg1 in "%c" matches no placeholder of the source text`,
  }

  expect plain("%(x)c %(x).1f", "%(x)c") fails Unfaithful {
    reason: `x in "%(x)c" shows a decimal as text, which has no equivalent`,
  }
}

test "an exception keeps the old wording where the rules differ" {
  expect plural("a|b", "fichier|fichiers", language: "fr")
    == `{count, plural, =0 {fichiers} one {fichier} other {fichiers}}`
}

test "too many exceptions are explained by two counts" {
  expect plural("a|b", "файл|файла|файлов", russian_header) fails Unfaithful {
    reason: `category other would need 71 exceptions (the limit is 3): count 2 shows "файла", but count 0 shows "файлов"`,
  }
}

test "forms that only differ in how a placeholder is spelled are the same wording" {
  expect plural("%d a|%d b", "%d x|%1$d x|%i x", russian_header, "ja")
    == `{count, plural, other {{arg1, number, ::group-off} x}}`
}

test "an unfinished translation is refused" {
  expect plural("a|b", "x|y", russian_header, "ru") fails Unfaithful {
    reason: "count 0 uses form 2, which is missing",
  }

  expect plural("a|b", "x||z", russian_header, "ru") fails Unfaithful {
    reason: "count 2 uses form 1, which is empty",
  }

  expect plural("a|b", "|y", "nplurals=2; plural=1") fails Unfaithful { .. }
}

test "a form that no count uses is ignored" {
  expect plural("%d a|%d b", each("x|y|", "x|y|%q")) == `{count, plural, one {x} other {y}}`
}

// A plural's two texts are separated by |.
fn untranslated(sources: Str, flags: [Text] = []) -> Entry {
  (source, source_plural) = sources.cut('|')
  Entry { line: 1, flags, source, source_plural, forms: [""] }
}

fn source_text(sources: Str, flags: [Text] = [], options: Options = Options {}) -> Text {
  convert_source(untranslated(sources, flags), options)
}

test "source text is converted as a translation would be" {
  expect source_text("Don't go, %s #1") == `Don''t go, {arg1} #1`
  expect source_text(`Hi {who}`, options: Options { unflagged: :brace }) == `Hi {who}`
  expect source_text("#%d file|#%d files", options: Options { guess_count: true })
    == `{count, plural, =1 {'#'# file} other {'#'# files}}`
}

test "a source plural has just =1 and other, even if they're alike or empty" {
  expect source_text("One reply|%(count)s replies")
    == `{count_, plural, =1 {One reply} other {{count} replies}}`
  expect source_text("sheep|sheep") == `{count, plural, =1 {sheep} other {sheep}}`
  expect source_text("a|") == `{count, plural, =1 {a} other {}}`
}

test "source text is refused where a translation would be" {
  expect source_text(each("%f km", "%f km|far", "near|%f km"), [
    "javascript-format",
  ]) fails Unfaithful { reason: "javascript-format's %f has no equivalent" }
  expect source_text("a file in %s|%d files in %s") fails Unfaithful {
    reason: `arg1 in "a file in %s" matches no placeholder of the source text`,
  }

  expect source_text(each("%(x)s %(x).1f", "%(x)s|%(x).1f", `{who}`, "a|%5d")) fails Unfaithful {
    ..,
  }
}

type Letters = List<u8> where 1 <= it.size <= 4

// The first ten can begin a printf placeholder.
const word_letters = "sdiufFclhIabemrtAZ"

test "with no flag, a word after % is never partly a placeholder" (letters: Letters) {
  word = letters.map(byte => "{Char(word_letters[byte % word_letters.size])}").join("")
  text = "{each("", "100", "%d, ")}%{word}{each("", "!", " %s")}"
  sources: Text = each(text, "{text}|", "|{text}")
  converted = source_text(sources) catch Unfaithful(_) { return }

  // Nothing of the word is left after a placeholder.
  expect converted.split('}').all(rest => rest.get(0) is not some('a'..='z' | 'A'..='Z'))
}

test "a placeholder that's flagged, chosen or followed by no letter is converted" {
  text = "%{each("s", "lu", "1$d", "(who)s", ".2f", "<PRIu64>")}"
  expect source_text("{text}s", ["c-format"]) == source_text(text) + "s"
  expect source_text("{text}s", options: Options { unflagged: :printf }) == source_text(text) + "s"

  ending = each(" s", ".", "2", "_", "é", "个")
  expect source_text("a{text}{ending}") == "a{source_text(text)}{ending}"
  expect source_text("{text}%%s") == source_text(text) + "%s"
}

// Spells a call as the count's name, or - if it has none, and then each argument with its kind.
fn call(sources: Str, guess_count: Bool = false) -> Text {
  found = call_of(untranslated(sources), Options { guess_count })
  arguments = found.arguments.map((name, kind) => " {name}:{kind.name}")
  "{found.count else "-"}{arguments.join("")}"
}

test "a call has each placeholder once, as a number if it's written as one" {
  expect call("Quit") == "-"
  expect call("%s %d %.1f") == "- arg1:text arg2:number arg3:number"
  expect call("%(year)s %(year)d %(count)s") == "- year:number count:text"
  expect call("a|b") == "count"
  expect call("%(who)s, %(n)s file|%(n)d files") == "count n:number who:text"
  expect call("%s: %s|%s") == "count arg1:text arg2:text"
  expect call("a reply|%(count)s replies") == "count_ count:text"
}

test "a # adds no argument, but the same value as a decimal does" {
  expect call("%s: %d file|%s: %d files", guess_count: true) == "count arg1:text"
  expect call("a file|%(n)d files", guess_count: true) == "n"
  expect call("%(count)s|%(count).1f", guess_count: true) == "count count:number"
  expect call("%(count)d", guess_count: true) == "- count:number"
}
