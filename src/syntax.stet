// How a target language writes the few statements that the package adds.

// Each template's `$holes` are filled in. If `close` or `declare_result` is blank, it's left out.
pub data Syntax {
  indent: Text,
  open_procedure: Text,    // $header
  open_if: Text,           // $condition
  open_if_not: Text,       // $condition
  otherwise: Text,         // Ends an `if` block, and opens its `else`.
  close: Text,             // Ends any block.
  empty_block: Text = "",  // A statement for a block that would have none.
  declare_result: Text,    // $name, and $type if it's wanted.
  declare_flag: Text,      // $name. The flag has to start out false.
  assign: Text,            // $name and $value
  true_value: Text,
  false_value: Text,
  return_value: Text,  // $value
  return_nothing: Text,
  labels: Labels? = none,  // Without these, only nested blocks can be emitted.

  // How a $value that has a comma is written in `assign`, which in C binds tighter than the comma.
  comma_value: Text = `$value`,

  // If sharing the releases would nest blocks deeper than this, each exit gets its own copy.
  max_depth: Size? = none,
  loops: Loops? = none,  // Without these, a procedure that has a loop can't be emitted.
}

pub data Labels {
  jump: Text,   // $label
  label: Text,  // $label

  // If this is true, `label` opens a block, and `jump` goes to that block's end.
  is_block: Bool = false,
}

// The syntax's `close` ends a loop's block.
pub data Loops {
  start: Text,           // Sets $index to 0.
  open: Text,            // Opens a block that's repeated while $condition is true.
  count_up: Text,        // Adds one to $index.
  open_unwinding: Text,  // Opens a block that's repeated while $index is above 0.
  count_down: Text,      // Takes one from $index.
  either: Text,          // A condition that's true if $left or $right is.
}

// Lists every template, so that the names in them can be avoided.
internal fn Syntax.templates(self) -> List<Text> {
  labels: List<Text> = if @labels is some(found) { [found.jump, found.label] } else { [] }
  loops: List<Text> = if @loops is some(found) {
    [found.start, found.open, found.count_up, found.open_unwinding, found.count_down, found.either]
  } else {
    []
  }

  labels + loops + [
    @open_procedure,
    @open_if,
    @open_if_not,
    @otherwise,
    @close,
    @empty_block,
    @declare_result,
    @declare_flag,
    @assign,
    @true_value,
    @false_value,
    @return_value,
    @return_nothing,
    @comma_value,
  ]
}

pub type SyntaxError = no_labels | no_loops | missing_hole(Text, Text) | blank(Text)

SyntaxError is Shown {
  fn text(self) -> Text {
    match self {
      :no_labels => "this syntax has no labels, so it can only be emitted as nested blocks"
      :no_loops => "this syntax has no loops, and the procedure has one"
      :missing_hole(field, hole) => "the syntax's {field} has to contain ${hole}"
      :blank(field) => "the syntax's {field} can't be blank"
    }
  }
}

pub const c = Syntax {
  indent: "    ",
  open_procedure: "$header\n\{",
  open_if: `if ($condition) {`,
  open_if_not: `if (!($condition)) {`,
  otherwise: `} else {`,
  close: `}`,
  declare_result: `$type $name;`,
  declare_flag: `int $name = 0;`,
  assign: `$name = $value;`,
  true_value: `1`,
  false_value: `0`,
  return_value: `return $value;`,
  return_nothing: `return;`,
  labels: Labels { jump: `goto $label;`, label: `$label:` },
  comma_value: `($value)`,
  loops: Loops {
    start: `$index = 0;`,
    open: `while ($condition) {`,
    count_up: `$index += 1;`,
    open_unwinding: `while ($index > 0) {`,
    count_down: `$index -= 1;`,
    either: `$left || $right`,
  },
}

pub const rust = Syntax {
  indent: "    ",
  open_procedure: `$header {`,
  open_if: `if $condition {`,
  open_if_not: `if !($condition) {`,
  otherwise: `} else {`,
  close: `}`,
  declare_result: `let $name: $type;`,
  declare_flag: `let mut $name = false;`,
  assign: `$name = $value;`,
  true_value: `true`,
  false_value: `false`,
  return_value: `return $value;`,
  return_nothing: `return;`,
  labels: Labels { jump: `break '$label;`, label: `'$label: {`, is_block: true },
  loops: Loops {
    start: `$index = 0;`,
    open: `while $condition {`,
    count_up: `$index += 1;`,
    open_unwinding: `while $index > 0 {`,
    count_down: `$index -= 1;`,
    either: `$left || $right`,
  },
}

pub const python = Syntax {
  indent: "    ",
  open_procedure: `$header:`,
  open_if: `if $condition:`,
  open_if_not: `if not ($condition):`,
  otherwise: `else:`,
  close: "",
  empty_block: `pass`,
  declare_result: "",
  declare_flag: `$name = False`,
  assign: `$name = $value`,
  true_value: `True`,
  false_value: `False`,
  return_value: `return $value`,
  return_nothing: `return`,
  max_depth: 90,  // Python allows 100 levels. The rest are for the `def` and the author's own.
  loops: Loops {
    start: `$index = 0`,
    open: `while $condition:`,
    count_up: `$index += 1`,
    open_unwinding: `while $index > 0:`,
    count_down: `$index -= 1`,
    either: `$left or $right`,
  },
}

// A template without its hole would silently drop the author's code.
pub fn check(syntax: Syntax, returns_nothing: Bool) {
  require_hole("open_procedure", syntax.open_procedure, "header")
  require_hole("open_if", syntax.open_if, "condition")
  require_hole("open_if_not", syntax.open_if_not, "condition")
  require_hole("declare_flag", syntax.declare_flag, "name")
  require_hole("assign", syntax.assign, "name")
  require_hole("assign", syntax.assign, "value")
  require_hole("return_value", syntax.return_value, "value")
  require_hole("comma_value", syntax.comma_value, "value")
  if not syntax.declare_result.is_blank() {
    require_hole("declare_result", syntax.declare_result, "name")
  }

  if syntax.labels is some(labels) {
    require_hole("labels.jump", labels.jump, "label")
    require_hole("labels.label", labels.label, "label")
  }

  if syntax.loops is some(loops) {
    require_hole("loops.start", loops.start, "index")
    require_hole("loops.open", loops.open, "condition")
    require_hole("loops.count_up", loops.count_up, "index")
    require_hole("loops.open_unwinding", loops.open_unwinding, "index")
    require_hole("loops.count_down", loops.count_down, "index")
    require_hole("loops.either", loops.either, "left")
    require_hole("loops.either", loops.either, "right")
  }

  // Without these, both arms of a branch would run, or an early exit would carry on.
  if syntax.otherwise.is_blank() { fail SyntaxError.blank("otherwise") }
  if returns_nothing and syntax.return_nothing.is_blank() {
    fail SyntaxError.blank("return_nothing")
  }
}

fn require_hole(field: Str, template: Str, hole: Str) {
  if not template.contains("${hole}") { fail SyntaxError.missing_hole(field, hole) }
}

// Any other `$` is kept, and so is one inside a value.
pub fn fill(template: Str, holes: [(Str, Str)]) -> Text {
  var filled = ""
  for index, part in template.split_text("$") {
    if index == 0 {
      filled.add(part)
    } else if holes.first_where(((name, _)) => part.starts_with(name)) is some((name, value)) {
      filled.add("{value}{part.trim_prefix(name)}")
    } else {
      filled.add("${part}")
    }
  }

  filled
}

expect fill("$$name = $value; $x", [("name", "$value"), ("value", "1")]) == "$$value = 1; $x"
