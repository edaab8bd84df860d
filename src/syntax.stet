// Works out how a message writes its placeholders.
import ./brace_format
import ./percent_format
import ./po { Entry }
import ./wording { Unconvertible, Wording }

pub type Syntax = plain | printf | brace

pub type Unknown =
  | unsupported(flag: Text)
  | unlike_c(flag: Text, start: Text)
  | conflicting
  | unclear

// The part of a flag before "-format".
table syntax_named(language: Str) -> Syntax? {
  "c" or "objc" or "php" or "javascript" or "python" => :printf
  "python-brace" => :brace
  else           => none
}

// Whether a placeholder that starts this way has another meaning than in C. In these languages '
// chooses the padding, and JavaScript's %f doesn't show six decimals.
table is_unlike_c(language: Str, start: Str) -> Bool {
  "php" or "javascript" | "'" => true
  "javascript"          | "f" => true
  _                     | _   => false
}

// The placeholders that a no-…-format flag says are only text.
table syntax_denied(language: Str) -> Syntax {
  "python-brace" or "perl-brace" or "java" or "csharp" or "c++" or "rust" or "sh" => :brace
  else => :printf
}

pub fn Syntax.parse(self, text: Str) -> Wording {
  match self {
    :plain => Wording { start: text }
    :printf => percent_format.parse(text)
    :brace => brace_format.parse(text)
  }
}

// `unflagged` is the user's choice for entries that have no format flag.
pub fn of(entry: Entry, unflagged: Syntax?) -> Syntax {
  // A translation can get its entry refused, but can't give it another syntax.
  claim if succeeds {
    result == chosen_for(entry.flags, entry.source, entry.source_plural, unflagged)
  }

  var flagged: Syntax? = none, denied = List<Syntax>()
  for at, flag in entry.flags {
    invariant every done in entry.flags[..at] {
      named_by(done) is none or named_by(done) == flagged
    }

    invariant flagged is none or entry.flags[..at].any(done => named_by(done) == flagged)
    invariant every syntax: Syntax { denied.has(syntax) == is_denied(syntax, entry.flags[..at]) }

    language = language_in(flag) else continue
    if language.strip_prefix("no-") is some(other) {
      denied.push(syntax_denied(other))
      continue
    }

    syntax = syntax_named(language) else fail Unknown.unsupported(flag)
    for form in entry.forms {
      if start_unlike_c(language, form) is some(start) { fail Unknown.unlike_c(flag, start) }
    }

    if flagged is some(other) and other != syntax { fail Unknown.conflicting }
    flagged = syntax
  }

  if flagged is some(syntax) { return syntax }

  chosen = unflagged else guess(entry, denied)
  if denied.has(chosen) { :plain } else { chosen }
}

fn language_in(flag: Str) -> Str? { flag.trim_prefix("possible-").strip_suffix("-format") }

const position_bytes = ascii_set("0123456789$")

fn start_unlike_c(language: Str, text: Str) -> Text? {
  var rest = text
  while rest.cut('%').1 is some(after) {
    start = after.trim_start_chars(position_bytes).first_bytes(1)
    if is_unlike_c(language, start) { return start }
    rest = after.trim_prefix("%")
  }

  none
}

// Only the source text can make a message a printf one, since it shows what the app passes.
fn guess(entry: Entry, denied: [Syntax]) -> Syntax {
  sources: List<Text> = [entry.source, entry.source_plural else ""]
  if not denied.has(:printf) and sources.any(source => has_percent_placeholder(source)) {
    for source in sources {
      parsed = percent_format.parse(source) catch Unconvertible(_) { fail Unknown.unclear }

      // "%user" reads as %u and "ser", and can't be told from "%ds", which is a number of seconds.
      if parsed.parts.any(part => part.text.get(0) is some(next) and next.is_letter()) {
        fail Unknown.unclear
      }
    }

    return :printf
  }

  // Translators sometimes turn "bytes" into "%u bytes", knowing that the app passes the count.
  texts = if entry.source_plural is none { sources } else { sources + entry.forms }
  has_percents =
    texts.any(text => has_percent_placeholder(text)) or entry.forms.any(form => is_printf(form))
  if has_percents and not denied.has(:printf) { fail Unknown.unclear }

  // Many libraries fill in braces, each in its own way, and they're common as plain text too.
  has_braces = texts.any(text => has_brace_placeholder(text))
  if has_braces and not denied.has(:brace) { fail Unknown.unclear }

  :plain
}

fn is_printf(text: Str) -> Bool {
  parsed = percent_format.parse(text) catch Unconvertible(_) { return false }
  not parsed.parts.is_empty()
}

// A percent sign before a space or at the end of a sentence, as in "100% sure", is only text.
fn has_percent_placeholder(text: Str) -> Bool {
  text.split_text("%")[1..].any(after => {
    after.trim_start_chars(percent_modifiers).get(0) is some(byte)
      and (wording.name_bytes.has(byte) or byte is '(' | '@' | '<')
  }) or text.contains("%%")
}

const percent_modifiers = ascii_set("-+#.'*")

const name_ends = ascii_set("}:!.[,")
const argument_types: List<Text> = ["number", "date", "time", "plural", "select"]

// A list of choices, such as {a,b} or {-a|-b}, is only text.
fn has_brace_placeholder(text: Str) -> Bool {
  text.split_text(`{`)[1..].any(after => {
    end = after.find_in(name_ends) else return false
    name = after[..end].trim()
    is_name = not name.starts_with("-")
      and name.bytes.all(byte => wording.name_bytes.has(byte) or byte is '-' | '$' | 0x80..=0xff)
    is_list = after[end] == ','
      and name.parse_digits(10) is none
      and not argument_types.any(word => after[end + 1..].trim_start().starts_with(word))
    is_name and not is_list
  })
}

// The only syntax that these flags, source texts and choice can give.
pub spec fn chosen_for(flags: [Text], source: Text, plural: Text?, unflagged: Syntax?) -> Syntax {
  if flags.any(flag => named_by(flag) == :printf) { return :printf }
  if flags.any(flag => named_by(flag) == :brace) { return :brace }

  has_percents = has_percent_placeholder(source) or has_percent_placeholder(plural else "")
  chosen: Syntax = unflagged else if has_percents { :printf } else { :plain }
  if is_denied(chosen, flags) { :plain } else { chosen }
}

spec fn named_by(flag: Text) -> Syntax? {
  language = try language_in(flag)
  if language.strip_prefix("no-") is none { syntax_named(language) } else { none }
}

spec fn is_denied(syntax: Syntax, flags: [Text]) -> Bool {
  flags.any(
    flag => language_in(flag) is some(language)
      and language.strip_prefix("no-") is some(other)
      and syntax_denied(other) == syntax
  )
}
