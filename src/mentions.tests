fn found(code: Str) -> Text {
  var names = Names.new()
  for name in ["buf", "dev", "dev->regs", "fds[0]", "größe"] { _ = names.add(name) }
  names.mentioned_in(code).map(resource => names.spellings[resource]).join(" ")
}

test found {
  ""                            => ""
  "send(dev, buf, buf);"        => "dev buf buf"
  "buffer = my_buf + buf2;"     => ""
  "größe += größer;"            => "größe"
  "dev -> regs->mode = 1;"      => "dev dev->regs"
  "close(fds[0]);"              => "fds[0]"
  "close(fds[1]);"              => ""
  "x.buf = y->buf;"             => ""
  "for i in 0..buf"             => "buf"
  "f(...buf)"                   => "buf"
  "while (n-->buf)"             => "buf"
  "// Done.\nbuf[0] = 1;"       => "buf"
  "/* buf */"                   => "buf"
  `puts("no \"buf\" left");`    => ""
  `printf("%p\\", buf, "dev");` => "buf"
  `put('"', buf, '"');`         => "buf"
  `print(f"{buf}", dev, "")`    => "buf dev"
  `echo "$buf"`                 => "buf"
  `// 5" wide: buf`             => "buf"
}

test "a quote that doesn't open a string hides nothing" {
  code = each(
    `/* 5" wide */ send(buf, "x");`,
    `/* 5" */ send(buf); /* 6" */`,
    `send(r"\", buf, "x");`,
    "send(\"two\nlines\", buf, \"x\");",
    "send(\"two\nlines\", buf, \"two\nmore\");",
  )

  expect found(code) == "buf"
}

// The ways that C, C++, C#, Rust, Python and Go have to write something that isn't code.
type Quoting =
  | plain
  | raw
  | hashed
  | parenthesized
  | verbatim
  | tripled
  | single
  | single_tripled
  | backticks
  | block
  | line

type Content = letter | quote | backslash | apostrophe | newline

// Writes a whole string or comment, and leaves out any content that it can't hold.
fn quoted(quoting: Quoting, contents: [Content]) -> Text {
  (open, spellings, close) = match quoting {
    :plain => (`"`, ["x", `\"`, `\\`, `'`, "\n"], `"`)
    :raw => (`r"`, ["x", "", `\`, `'`, "\n"], `"`)
    :hashed => (`r#"`, ["x", `"`, `\`, `'`, "\n"], `"#`)
    :parenthesized => (`R"(`, ["x", `"`, `\`, `'`, "\n"], `)"`)
    :verbatim => (`@"`, ["x", `""`, `\`, `'`, "\n"], `"`)
    :tripled => (`"""`, ["x", `" `, `\\`, `'`, "\n"], `"""`)
    :single => (`'`, ["x", `"`, `\\`, `\'`, "\\\n"], `'`)
    :single_tripled => (`'''`, ["x", `"`, `\\`, `' `, "\n"], `'''`)
    :backticks => ("`", ["x", `"`, `\`, `'`, "\n"], "`")
    :block => ("/* ", ["x", `"`, `\`, `'`, "\n"], " */")
    :line => ("# ", ["x", `"`, `\`, `'`, ""], "\n")
  }

  "{open}{contents.map(content => spellings[Int(content)]).join("")}{close}"
}

test "a name in the code is found between any two strings or comments" {
  short: List<List<Content>> = [[]] + Content.all.map(content => [content])
  all = Quoting.all.flat_map(quoting => {
    short.flat_map(first => short.map(second => quoted(quoting, first + second)))
  })

  for before in all {
    for after in all { expect found("{before} buf {after}") == "buf" }
  }
}

test "a name in the code is found among any strings and comments" (
  before: List<(Quoting, List<Content>)>,
  after: List<(Quoting, List<Content>)>,
) {
  pieces = before.map(it => quoted(it.0, it.1)) + ["buf"] + after.map(it => quoted(it.0, it.1))
  expect found(pieces.join(", ")) == "buf"
}

test "a name in the code is found after a raw string, whatever its prefix" {
  rust = ["r", "br", "cr"].map(prefix => prefix + `"\"`)
  cpp = ["R", "LR", "uR", "UR", "u8R"].map(prefix => prefix + `"(")"`)
  c_sharp = ["@", "$@", "@$"].map(prefix => prefix + `"\"`)
  expect found("f({each(rust + cpp + c_sharp)}, buf); // \"") == "buf"
}

test "strings are skipped just when all of them are plain" {
  expect found(`/* done */ puts("buf");`) == ""
  expect found("puts(\"one\");\nputs(\"buf isn't ours\"); // Don't use it.") == ""

  // This can't be told from two comments that each have a stray quote.
  expect found("puts(\"two\nlines\");\nputs(\"buf\");") == "buf"
}

test "a name is the same however it's spaced" {
  var names = Names.new()
  regs = names.add("dev->regs")
  expect names.add("dev -> regs") == regs and names.find(" dev->regs") == regs
  expect names.find("dev") is none
}

type Piece = word | other_word | arrow | string | other_string

fn spelled(pieces: [Piece], gap: Str) -> Text {
  pieces.map(piece => ["a", "ab", "->", `["a"]`, `["b"]`][Int(piece)]).join(gap)
}

// The proofs take the numbering of names as given.
test "two names are one resource just when they have the same pieces" (all: List<List<Piece>>) {
  var names = Names.new()
  resources = all.map(pieces => names.add(spelled(pieces, " ")))
  for i, pieces in all {
    expect names.find(spelled(pieces, "  ")) == resources[i]
    for j in 0..i { expect (resources[j] == resources[i]) == (all[j] == pieces) }
  }
}

type Character = letter | dash | space | tab

test "two keys are one resource just when they're the same string" (keys: List<List<Character>>) {
  quote = each(`"`, `'`, "`")
  var names = Names.new()
  contents = keys.map(key => key.map(it => ["a", "-", " ", "\t"][Int(it)]).join(""))
  resources = contents.map(content => names.add("m[{quote}{content}{quote}]"))
  for i, content in contents {
    respaced = "m [ {quote}{content}{quote} ]"
    expect names.find(respaced) == resources[i]
    expect names.mentioned_in("use({respaced});").has(resources[i])
    for j in 0..i {
      expect (resources[j] == resources[i]) == (contents[j] == content)
    }
  }
}

test "a string in a name is part of it" {
  var names = Names.new()
  (log, out) = (names.add(`files["log"]`), names.add(`files["out"]`))
  expect log != out and names.find(`files["in"]`) is none
  expect names.mentioned_in(`copy(files["in"], files["out"])`) == [out]
  expect names.mentioned_in(`write('x', files["log"])`) == [log]
}

test "a resource is found after any line of code" (before: Text) {
  expect found("{before}\nbuf").words().has("buf")
}

expect words(`a_1("b c", é)`) == ["a_1", "b", "c", "é"]
