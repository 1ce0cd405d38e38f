// Splits a line into words, and writes any text so that it reads back as one word.

import scan

pub table WordError | message: Str {
  open_quote        | "this quote is never closed"
  bad_escape        | `the only escapes are \n, \t, \r, \", \\ and \u{HEX}`
  touching          | "put quotes around the whole word, and a space between words"
  tight_comment     | "put a space after the `#`, or put the text in quotes or after `|`"
}

const blanks = ascii_set(" \t")
const word_ends = ascii_set(" \t=\"")
const quote_or_backslash = ascii_set("\"\\")

// A sign is an `=` that wasn't in quotes.
pub type Word = sign | text(Text)

pub fn Word.spelling(self) -> Str {
  match self {
    :sign => "="
    :text(text) => text
  }
}

// An `=` is a word by itself, and a `#` where a word would begin starts a comment. Away from the
// margin, one that touches more text is refused, since that may have been meant as text.
pub fn split(line: Str) -> List<Word> {
  var scanner = scan.new(line), words = List<Word>()
  loop {
    scanner.skip_while(blanks)
    is_at_margin = scanner.offset() == 0
    if scanner.is_at_end() or scanner.eat("#") {
      if not is_at_margin and scanner.peek() is some(next) and next is not ' ' | '\t' {
        fail WordError.tight_comment
      }

      return words
    }

    if scanner.eat("=") {
      words.push(:sign)
      continue
    }

    if scanner.eat("\"") {
      words.push(:text(read_quoted(edit scanner)))
    } else {
      words.push(:text(scanner.eat_until_one_of(word_ends)))
    }

    if scanner.peek() is some(next) and next is not ' ' | '\t' | '=' { fail WordError.touching }
  }
}

// Reads from after an opening quote to after its closing one.
fn read_quoted(edit scanner: scan.Scanner) -> Text {
  var text = ""
  loop {
    text.add(scanner.eat_until_one_of(quote_or_backslash))
    if scanner.eat("\"") { return text }
    if not scanner.eat("\\") { fail WordError.open_quote }
    text.push_char(read_escape(edit scanner) else fail WordError.bad_escape)
  }
}

fn read_escape(edit scanner: scan.Scanner) -> Char? {
  match try scanner.next() {
    'n' => '\n'
    't' => '\t'
    'r' => '\r'
    '"' => '"'
    '\\' => '\\'
    'u' if scanner.eat("\{") => {
      code = try scanner.eat_until('}').parse_digits(16)
      if scanner.eat("}") { Char.of(try u32.of(code)) } else { none }
    }
    else => none
  }
}

// Returns the text as it is if that reads back as one word, and otherwise in quotes.
pub fn word(text: Str) -> Text {
  is_plain = not text.is_empty() and text.chars.all(c => {
    c is not ' ' | '=' | '"' | '#' and not c.is_unsafe_to_print()
  })

  if is_plain { text } else { quoted(text) }
}

pub fn quoted(text: Str) -> Text {
  var output = "\""
  for c in text.chars {
    match c {
      '\n' => output.add(`\n`)
      '\t' => output.add(`\t`)
      '\r' => output.add(`\r`)
      '"' | '\\' => output.add("\\{c}")
      _ if c.is_unsafe_to_print() => output.add("\\u\{{Int(c).hex(1)}}")
      else => output.push_char(c)
    }
  }

  output + "\""
}
