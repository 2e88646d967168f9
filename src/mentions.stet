// Finds the resources that a piece of the target's code names.
//
// The target's grammar isn't known, so this errs toward finding too many. A wrong find is a refusal
// that the author sees, and a miss would be a use after handover that nobody does.

import ./holds { Resource }

// A word or a piece of punctuation. A member directly follows `.` or `->`.
data Token { text: Str, is_member: Bool }

const operators: List<Text> = ["...", "..", "->", "--"]

// The names of a procedure's resources. A name can be any expression, such as `dev->regs`.
pub type Names {
  pub readonly spellings: List<Text>,

  // Has every run of tokens that a name starts with, and the resource for those that are complete.
  prefixes: Map<Text, Resource?>,
}

pub fn Names.new() -> Names { Names { spellings: [], prefixes: Map() } }

// Returns the name's resource, which is a new one unless the name only differs in its spacing.
pub fn Names.add(edit self, name: Str) -> Resource {
  if @find(name) is some(resource) { return resource }

  var key = ""
  for token in tokenize(name) {
    key.add("{token.text} ")
    _ = @prefixes.get_or_insert(key, none)
  }

  @prefixes[key] = some(@spellings.size)
  @spellings.push(name)
  @spellings.size - 1
}

pub fn Names.find(self, name: Str) -> Resource? {
  try @prefixes.get(tokenize(name).map(token => "{token.text} ").join(""))
}

// Lists a resource once for each time that it's named.
pub fn Names.mentioned_in(self, code: Str) -> List<Resource> {
  tokens = tokenize(code)
  var found = List<Resource>()
  for start, first in tokens {
    if first.is_member { continue }

    var key = ""
    for token in tokens[start..] {
      key.add("{token.text} ")
      named = @prefixes.get(key) else break
      if named is some(resource) { found.push(resource) }
    }
  }

  found
}

// Returns every word in the code, even those in strings.
pub fn words(code: Str) -> List<Str> {
  var found = List<Str>(), at: Size = 0
  while at < code.size {
    end = word_end(code, at)
    if end > at { found.push(code[at..end]) }
    at = end + 1
  }

  found
}

// Leaves out spaces and plain strings.
fn tokenize(code: Str) -> List<Token> {
  var tokens = List<Token>()
  for line in code.lines() {
    var rest = line, is_member = false, trusts_quotes = true
    while rest.get(0) is some(first) {
      // After another kind of quote, as in '"', a double quote may not be the start of a string.
      if first is '\'' | '`' { trusts_quotes = false }

      size = if first == '"' and trusts_quotes { plain_string_size(rest) } else { none }
      text = rest[..size else token_size(rest)]
      if first == '"' and size is none { trusts_quotes = false }
      if size is none and not first.is_space() { tokens.push(Token { text, is_member }) }
      is_member = text == "." or text == "->"
      rest = rest[text.size..]
    }
  }

  tokens
}

fn token_size(code: Str) -> Size {
  operators.first_where(operator => code.starts_with(operator))?.size else max(word_end(code, 0), 1)
}

// Returns the size of the string that `code` starts with. Returns none if it isn't closed, or if it
// could interpolate a variable.
fn plain_string_size(code: Str) -> Size? {
  var at: Size = 1
  while code.get(at) is some(byte) {
    match byte {
      '"' => return at + 1
      '{' | '$' => return none
      '\\' => at += 2
      else => at += 1
    }
  }

  none
}

fn word_end(code: Str, start: Size) -> Size {
  var end = start
  while code.get(end) is some(byte) and is_word_byte(byte) { end += 1 }
  end
}

fn is_word_byte(byte: u8) -> Bool {
  byte.is_letter() or byte.is_digit() or byte == '_' or byte > 127
}
