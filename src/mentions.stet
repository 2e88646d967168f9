// Finds the resources that a piece of the target's code names.
//
// The target's grammar isn't known, so this errs toward finding too many. A wrong find is a refusal
// that the author sees, and a miss would be a use after handover that nobody does.

import ./holds { Resource }

// A word or a piece of punctuation. A mention can't start straight after `.` or `->`, or inside a
// plain string. But a name can have those in it, as `dev->regs` and `files["log"]` do.
data Token { text: Str, can_start: Bool }

const operators: List<Text> = ["...", "..", "->", "--"]

// The names of a procedure's resources. A name can be any expression, such as `dev->regs`.
pub type Names {
  pub readonly spellings: List<Text>,

  // Has every run of tokens that a name starts with, and the resource for those that are complete.
  prefixes: Map<Text, Resource?>,
}

pub fn Names.new() -> Names { Names { spellings: [], prefixes: Map() } }

// Returns the name's resource, which is a new one unless the name only differs in its spacing.
pub fn Names.add(edit self, name: Str) -> Resource {
  if @find(name) is some(resource) { return resource }

  var key = ""
  for token in tokenize(name) {
    key.add("{token.text} ")
    _ = @prefixes.get_or_insert(key, none)
  }

  @prefixes[key] = some(@spellings.size)
  @spellings.push(name)
  @spellings.size - 1
}

pub fn Names.find(self, name: Str) -> Resource? {
  try @prefixes.get(tokenize(name).map(token => "{token.text} ").join(""))
}

// Lists a resource once for each time that it's named.
pub fn Names.mentioned_in(self, code: Str) -> List<Resource> {
  tokens = tokenize(code)
  var found = List<Resource>()
  for start, first in tokens {
    if not first.can_start { continue }

    var key = ""
    for token in tokens[start..] {
      key.add("{token.text} ")
      named = @prefixes.get(key) else break
      if named is some(resource) { found.push(resource) }
    }
  }

  found
}

// Returns every word in the code, even those in strings.
pub fn words(code: Str) -> List<Str> {
  var found = List<Str>(), at: Size = 0
  while at < code.size {
    end = word_end(code, at)
    if end > at { found.push(code[at..end]) }
    at = end + 1
  }

  found
}

// Leaves out spaces.
fn tokenize(code: Str) -> List<Token> {
  var tokens = List<Token>(), quotes = 0
  for line in code.lines() {
    // If a quote is open at either end of the line, what looks like a string may be the code
    // between two.
    starts_closed = quotes % 2 == 0
    quotes += quote_count(line)
    var trusts_quotes = starts_closed and quotes % 2 == 0

    var at: Size = 0, string_end: Size = 0, is_member = false
    while line.get(at) is some(first) {
      is_quoted = at < string_end
      if trusts_quotes and not is_quoted {
        // After another kind of quote, as in '"', a double quote may not be the start of a string.
        if first is '\'' | '`' { trusts_quotes = false }
        if first == '"' {
          size = plain_string_size(line[at..])
          trusts_quotes = size is not none
          string_end = at + (size else 0)
        }
      }

      text = line[at..at + token_size(line[at..])]
      can_start = not is_member and not is_quoted
      if not first.is_space() { tokens.push(Token { text, can_start }) }
      is_member = text == "." or text == "->"
      at += text.size
    }
  }

  tokens
}

fn token_size(code: Str) -> Size {
  operators.first_where(operator => code.starts_with(operator))?.size else max(word_end(code, 0), 1)
}

// Counts the double quotes that aren't escaped.
fn quote_count(line: Str) -> Size {
  var count: Size = 0, is_escaped = false
  for byte in line.bytes {
    if byte == '"' and not is_escaped { count += 1 }
    is_escaped = byte == '\\' and not is_escaped
  }

  count
}

// Returns the size of the string that `code` starts with. Returns none if it isn't closed, if it
// could interpolate a variable, or if its quote may be in a comment that ends before the next one.
fn plain_string_size(code: Str) -> Size? {
  var at: Size = 1
  while code.get(at) is some(byte) {
    match byte {
      '"' => return at + 1
      '{' | '$' => return none
      '*' if code.get(at + 1) == '/' => return none
      '\\' => at += 2
      else => at += 1
    }
  }

  none
}

fn word_end(code: Str, start: Size) -> Size {
  var end = start
  while code.get(end) is some(byte) and is_word_byte(byte) { end += 1 }
  end
}

fn is_word_byte(byte: u8) -> Bool {
  byte.is_letter() or byte.is_digit() or byte == '_' or byte > 127
}
