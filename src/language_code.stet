// Takes language codes apart. A *code* is the whole of what a Language header says, such as de_AT
// or sr_RS@latin, and its *language* is just the first part, such as de or sr.
//
// A code falls back in two ways, which are meant to differ:
// - For translations, it follows the old system. gettext went by a code's exact spelling, and kept
//   its @ ending for as long as it could: sr_RS@latin, sr@latin, sr_RS, sr. See `fallbacks_of`.
// - For conditions, it follows the new one. Like a CLDR tag, it's matched whatever its case or
//   charset, and loses parts from the end: sr-rs-latin, sr-rs, sr, and never sr-latin.
//   See `rules.RulesFile.for_code`.

const code_bytes =
  ascii_set_where(c => c is 'a'..='z' | 'A'..='Z' | '0'..='9' | '_' | '-' | '@' | '.')

const separators = ascii_set("_-@.")

// A code becomes a file's name, so it has to be a harmless one.
pub fn is_valid(code: Str) -> Bool {
  code.get(0) is some(first) and first.is_letter() and code.bytes.all(byte => code_bytes.has(byte))
}

spec fn is_language_of(language: [u8], code: [u8]) -> Bool {
  code.find_where(byte => byte is '_' | '-' | '@' | '.') is some(end) and language == code[..end]
}

// Returns the codes that gettext tried after this one, in order.
pub fn fallbacks_of(code: Str) -> List<Text> {
  // The last is the variety's language, and with no @ it's the only one.
  claim every language: Text {
    is_language_of(language, code) == (result.last() == language)
  }

  claim code.bytes.has('@') or result.size <= 1

  // Any before it are the language with the code's ending, and then the code without that.
  claim if result.last() is some(language) and code.bytes.find('@') is some(at) {
    if at == language.size {
      result.size == 1
    } else {
      result.size == 3
        and result[0].bytes == language.bytes + code.bytes[at..]
        and result[1].bytes == code.bytes[..at]
    }
  }

  language = language_of(code) else return []
  match code.cut('@') {
    (start, some(ending)) if start != language => ["{language}@{ending}", start, language]
    else => [language]
  }
}

// It's none for a code that isn't a variety's.
fn language_of(code: Str) -> Str? {
  claim every language: Text { is_language_of(language, code) == (result == language) }

  code[..try code.find_in(separators)]
}

// Turns a code such as sr_RS.UTF-8@latin into sr-rs-latin, to look up its conditions.
pub fn comparable_tag(code: Str) -> Text {
  code.split('@').map(part => "{part.cut('.').0}").join("-").lower_ascii().replace("_", "-")
}
