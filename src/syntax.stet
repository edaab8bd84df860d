// Works out how a message writes its placeholders.
import ./brace_format
import ./percent_format
import ./po { Entry }
import ./wording { Unconvertible, Wording }

pub type Syntax = plain | printf | brace

pub type Unknown = unsupported(flag: Text) | conflicting | unclear

// The part of a flag before "-format".
table syntax_named(language: Str) -> Syntax? {
  "c" or "objc" or "php" or "javascript" or "python" => :printf
  "python-brace" => :brace
  else           => none
}

pub fn Syntax.parse(self, text: Str) -> Wording {
  match self {
    :plain => Wording { start: text }
    :printf => percent_format.parse(text)
    :brace => brace_format.parse(text)
  }
}

// `unflagged` is the user's choice for entries that have no format flag.
pub fn of(entry: Entry, unflagged: Syntax?) -> Syntax {
  var flagged: Syntax? = none, is_marked_plain = false
  for flag in entry.flags {
    language = flag.strip_suffix("-format") else continue
    if language.starts_with("no-") {
      is_marked_plain = true
      continue
    }

    syntax = syntax_named(language.trim_prefix("possible-")) else fail Unknown.unsupported(flag)
    if flagged is some(other) and other != syntax { fail Unknown.conflicting }
    flagged = syntax
  }

  if flagged is some(syntax) { return syntax }
  if is_marked_plain { return :plain }

  unflagged else guess(entry)
}

// Only the source text can make a message a printf one, since it shows what the app passes.
fn guess(entry: Entry) -> Syntax {
  sources: List<Text> = [entry.source, entry.source_plural else ""]
  if sources.any(source => has_percent_placeholder(source)) {
    for source in sources {
      _ = percent_format.parse(source) catch Unconvertible(_) { fail Unknown.unclear }
    }

    return :printf
  }

  // Many libraries fill in braces, each in its own way, and they're common as plain text too.
  if sources.any(source => has_brace_placeholder(source)) { fail Unknown.unclear }

  // Translators sometimes turn "bytes" into "%u bytes", knowing that the app passes the count.
  if entry.forms.any(form => is_printf(form)) { fail Unknown.unclear }

  :plain
}

fn is_printf(text: Str) -> Bool {
  parsed = percent_format.parse(text) catch Unconvertible(_) { return false }
  not parsed.parts.is_empty()
}

// A percent sign before a space or at the end of a sentence, as in "100% sure", is only text.
fn has_percent_placeholder(text: Str) -> Bool {
  text.split_text("%")[1..].any(after => {
    after.trim_start_chars(percent_modifiers).get(0) is some(byte)
      and (wording.name_bytes.has(byte) or byte is '(' | '@' | '<')
  }) or text.contains("%%")
}

const percent_modifiers = ascii_set("-+#.'*")

fn has_brace_placeholder(text: Str) -> Bool {
  text.split_text(`{`)[1..].any(after => {
    after.trim_start().trim_start_chars(wording.name_bytes).trim_start().get(0)
      is some('}' | ':' | '!' | '.' | '[')
  })
}
