// Finds the names that a piece of the target's code mentions, whether of resources or of indexes.
//
// The target's grammar isn't known, so this errs toward finding too many. A wrong find is a refusal
// that the author sees, and a miss would be a fault in the generated code that nobody does.

// Names are numbered from 0, in the order that they're added.
pub type Number = Int

// A word or a piece of punctuation. A mention can't start at a word straight after `.` or `->`, or
// inside a plain string. But a name can have those in it, as `dev->regs` and `files["log"]` do.
data Token { text: Str, start: Size, can_start: Bool }

// A name, and the code on each side of it.
data Mention { before: Str, number: Number, after: Str }

const operators: List<Text> = ["...", "..", "->", "--"]
const spaces = ascii_set(" \t")

// The names of a procedure's resources, or those of its indexes. A name can be any expression, such
// as `dev->regs`.
pub type Names {
  pub readonly spellings: List<Text>,

  numbers: Map<Identity, Number>,

  // Has every run of tokens that a name starts with.
  prefixes: Set<Text>,
}

// Spacing only matters inside a string.
data Identity { tokens: List<Text>, strings: List<Text> }

fn Identity.of(name: Str) -> Identity {
  Identity { tokens: tokenize(name).map(token => copy token.text), strings: strings_in(name) }
}

pub fn Names.new() -> Names { Names { spellings: [], numbers: Map(), prefixes: Set() } }

// Returns the name's number, which is a new one unless the name only differs in its spacing.
pub fn Names.add(edit self, name: Str) -> Number {
  if @find(name) is some(number) { return number }

  var key = ""
  for token in tokenize(name) {
    key.add("{token.text} ")
    @prefixes.add(key)
  }

  @numbers[Identity.of(name)] = @spellings.size
  @spellings.push(name)
  @spellings.size - 1
}

pub fn Names.find(self, name: Str) -> Number? { @numbers.get(Identity.of(name)) }

// Lists a name's number once for each time that it's mentioned.
pub fn Names.mentioned_in(self, code: Str) -> List<Number> {
  @mentions(code).map(mention => mention.number)
}

// What a step does to the variable that it acquires. One that `reads` it may see the old value.
pub type Filling = unnamed | assigned | by_address | reads

// Only the first text that mentions the name counts, since once the code has filled the variable,
// the condition only sees the new value. It has to do so just once, since a second mention, as in
// "buf = dup(buf);", may read the old one.
pub fn Names.filling(self, number: Number, code: Str, condition: Str) -> Filling {
  for text in [code, condition] {
    match @mentions(text).filter(mention => mention.number == number) {
      [] => {}
      [only] if only.is_assigned() => return :assigned
      [only] if only.is_passed_by_address() => return :by_address
      else => return :reads
    }
  }

  :unnamed
}

// Whether the code assigns to the name anywhere, whatever else it does with it.
pub fn Names.has_assignment(self, number: Number, code: Str) -> Bool {
  @mentions(code).any(mention => mention.number == number and mention.is_assigned())
}

// Anything else before the name may write through it, as in "*(int *)buf = 1;".
fn Mention.is_assigned(self) -> Bool {
  after = @after.trim_start().trim_prefix(":")
  @before.trim_end_chars(spaces).bytes.last() is none | some('\n' | ';' | '(' | '{' | '=')
    and after.starts_with("=")
    and not after.starts_with("==")
}

fn Mention.is_passed_by_address(self) -> Bool {
  before = @before.strip_suffix("&") else @before.strip_suffix("&mut ") else return false
  before.trim_end().bytes.last() is some('(' | ',' | ')')
    and @after.trim_start().bytes.first() is some(',' | ')')
}

fn Names.mentions(self, code: Str) -> List<Mention> {
  if @spellings.is_empty() { return [] }

  tokens = tokenize(code)
  var found = List<Mention>()
  for start, first in tokens {
    if not first.can_start { continue }

    var key = ""
    for token in tokens[start..] {
      key.add("{token.text} ")
      if not @prefixes.has(key) { break }

      end = token.start + token.text.size
      number = @find(code[first.start..end]) else continue
      found.push(Mention { before: code[..first.start], number, after: code[end..] })
    }
  }

  found
}

// Returns every word in the code, even those in strings.
pub fn words(code: Str) -> List<Str> {
  var found = List<Str>(), at: Size = 0
  while at < code.size {
    end = word_end(code, at)
    if end > at { found.push(code[at..end]) }
    at = end + 1
  }

  found
}

// Returns what's between each pair of quotes, of any kind.
fn strings_in(name: Str) -> List<Text> {
  var found = List<Text>(), opening: Size? = none, is_escaped = false
  for at, byte in name.bytes {
    if opening is some(start) {
      if byte == name[start] and not is_escaped {
        found.push(name[start + 1..at])
        opening = none
      }
    } else if byte is '"' | '\'' | '`' {
      opening = at
    }

    is_escaped = byte == '\\' and not is_escaped
  }

  found
}

// Leaves out spaces.
fn tokenize(code: Str) -> List<Token> {
  skips_strings = are_quotes_plain(code)
  var tokens = List<Token>(), at: Size = 0, string_end: Size = 0, follows_dot = false
  while code.get(at) is some(first) {
    is_quoted = at < string_end
    if skips_strings and not is_quoted and first == '"' {
      string_end = at + (plain_string_size(code[at..]) else panic("every string is plain"))
    }

    text = code[at..at + token_size(code[at..])]
    is_member = follows_dot and is_word_byte(first)
    if not first.is_space() {
      tokens.push(Token { text, start: at, can_start: not (is_member or is_quoted) })
    }

    follows_dot = text == "." or text == "->"
    at += text.size
  }

  tokens
}

fn token_size(code: Str) -> Size {
  operators.first_where(operator => code.starts_with(operator))?.size else max(word_end(code, 0), 1)
}

// Whether each double quote is part of a plain string. If even one isn't, what looks like a string
// may be the code between two, however many lines away.
fn are_quotes_plain(code: Str) -> Bool {
  var rest = code
  while rest.find('"') is some(at) {
    // The quote may be inside another kind, as in '"', or may start a raw string.
    before = rest[..at]
    if before.has('\'') or before.has('`') { return false }
    if before.bytes.last() is some('r' | 'R' | '#' | '@') or before.ends_with("@$") { return false }

    size = plain_string_size(rest[at..]) else return false
    rest = rest[at + size..]
  }

  true
}

// Returns the size of the string that `code` starts with. Returns none if it has triple quotes or
// could interpolate a variable, or if its quote may be in a comment that ends before the next one.
fn plain_string_size(code: Str) -> Size? {
  if code.starts_with(`"""`) { return none }

  var is_escaped = false
  for at, byte in code.bytes[1..] {
    match byte {
      '"' if not is_escaped => return at + 2
      '{' | '$' | '\n' | '\r' => return none
      '(' if is_escaped => return none
      '/' if code[at] == '*' => return none
      else => is_escaped = byte == '\\' and not is_escaped
    }
  }

  none
}

fn word_end(code: Str, start: Size) -> Size {
  var end = start
  while code.get(end) is some(byte) and is_word_byte(byte) { end += 1 }
  end
}

fn is_word_byte(byte: u8) -> Bool {
  byte.is_letter() or byte.is_digit() or byte == '_' or byte > 127
}
