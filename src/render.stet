// Writes a laid-out procedure in a target's syntax.

import ./cleanups { Cleanup, Unwinding }
import ./holds { Flag, Hold, Resource, Truth }
import ./lines { Line }
import ./mentions { words }
import ./plan { Condition, Plan }
import ./syntax { Syntax, fill }

// The author's text that isn't in the plan.
pub data Frame {
  header: Text,
  result_type: Text?,
  locals: List<Text>,
  names: List<Text>,
  indexes: List<Text>,
  release_codes: List<Text>,
}

// The names that the package adds.
data Identifiers { result: Text, flags: Map<Flag, Text>, labels: Map<Int, Text> }

type Writer { syntax: read Syntax, text: Text = "", depth: Size = 0, is_block_empty: Bool = false }

pub fn render(frame: Frame, plan: Plan, body: [Line], syntax: Syntax) -> Text {
  identifiers = choose_identifiers(frame, plan, body, syntax)
  var writer = Writer { syntax }
  writer.open(fill(syntax.open_procedure, [("header", frame.header)]))
  for local in frame.locals { writer.statement(local) }
  if frame.result_type is some(result_type) and not plan.chains.links.is_empty() {
    writer.statement(fill(syntax.declare_result, [
      ("type", result_type),
      ("name", identifiers.result),
    ]))
  }

  for _, name in identifiers.flags {
    writer.statement(fill(syntax.declare_flag, [("name", name)]))
  }

  if not writer.is_block_empty { writer.text.add("\n") }

  if syntax.labels is some(labels) and labels.is_block {
    for name in reverse identifiers.labels.values() {
      writer.open(fill(labels.label, [("label", name)]))
    }
  }

  for line in body { writer.line(line, frame, identifiers) }
  writer.close()
  writer.text
}

// Picks names that appear nowhere in the author's text, so that neither can capture the other.
fn choose_identifiers(frame: Frame, plan: Plan, body: [Line], syntax: Syntax) -> Identifiers {
  var texts = [frame.header, frame.result_type else ""] + frame.locals + frame.release_codes
  texts.append(syntax.templates())

  // A macro may refer to a resource whose name is in no other text.
  texts.extend(frame.names)
  texts.extend(frame.indexes)
  each_line(body, line => {
    if line is :code(text) | :save_result(text) | :return_now(some(text)) { texts.push(text) }
    if line is :open_if(condition) { texts.push(condition.text) }
    if line is :repeat(_, condition, _) { texts.push(condition) }
  })

  var taken = Map<Text, Int>()
  for text in texts {
    for word in words(text) { taken[word] = 1 }
  }

  var identifiers = Identifiers {
    result: unused("result", edit taken),
    flags: Map(),
    labels: Map(),
  }

  for flag, resource in plan.flags {
    identifiers.flags[flag] = unused("has_{stem(frame.names[resource])}", edit taken)
  }

  for line in body {
    :label(number) = line else continue
    holds = plan.chains.links[number].cleanup.holds()
    resource = holds[holds.size - 1].release.resource
    identifiers.labels[number] = unused("release_{stem(frame.names[resource])}", edit taken)
  }

  identifiers
}

// Visits each line, and those inside each loop.
fn each_line(lines: [Line], visit: fn(Line)) {
  for line in lines {
    visit(line)
    if line is :repeat(_, _, body) { each_line(body, visit) }
  }
}

fn stem(name: Str) -> Text { words(name).join("_") }

// `taken` has each name that's in use, and the last number that was tried after it.
fn unused(base: Str, edit taken: Map<Text, Int>) -> Text {
  var name: Text = base
  while taken.has(name) {
    taken.increment(base)
    name = "{base}_{taken[base]}"
  }

  taken[name] = 1
  name
}

fn Writer.line(edit self, line: Line, frame: Frame, identifiers: Identifiers) {
  match line {
    :code(code) => @statement(code)
    :assign(change) => @assign(identifiers.flags[change.flag], @truth(change.value, identifiers))
    :open_if(condition) => @open_if(condition)
    :otherwise => {
      @end_block()
      @open(@syntax.otherwise)
    }
    :close => @close()
    :release(cleanup) => @clean_up(cleanup, frame, identifiers)
    :idle => {}
    :save_result(value) => @assign(identifiers.result, value)
    :return_saved => @return_with(frame.result_type.map(_ => identifiers.result))
    :return_now(value) => @return_with(value)
    :jump(number) => @statement(fill(@labels().jump, [("label", identifiers.labels[number])]))
    :label(number) => @label(identifiers.labels[number])
    :start(index) => @statement(with_index(@loops().start, frame.indexes[index]))
    :repeat(index, condition, body) => {
      @open(fill(@loops().open, [("condition", condition)]))
      for inner in body { @line(inner, frame, identifiers) }
      @statement(with_index(@loops().count_up, frame.indexes[index]))
      @close()
    }
  }
}

// A label's block was opened at the top. A plain label goes in the margin.
fn Writer.label(edit self, name: Str) {
  if @labels().is_block { return @close() }
  label = fill(@labels().label, [("label", name)])
  @text.add("{label}\n")
}

fn Writer.labels(self) -> syntax.Labels {
  @syntax.labels else panic("labeled exits are only laid out for a syntax that has labels")
}

fn Writer.loops(self) -> syntax.Loops {
  @syntax.loops else panic("a loop is only written in a syntax that has loops")
}

// In Python, a space before the index would be an indent.
fn with_index(template: Str, index: Str) -> Text { fill(template, [("index", index.trim())]) }

fn Writer.truth(self, truth: Truth, identifiers: Identifiers) -> Text {
  match truth {
    :yes => @syntax.true_value
    :no => @syntax.false_value
    :flag(flag) => identifiers.flags[flag]
  }
}

fn Writer.clean_up(edit self, cleanup: Cleanup, frame: Frame, identifiers: Identifiers) {
  match cleanup {
    :release(hold) => @release(hold, frame, identifiers)
    :unwind(unwinding) => @unwind(unwinding, frame, identifiers)
  }
}

fn Writer.release(edit self, hold: Hold, frame: Frame, identifiers: Identifiers) {
  is_guarded = hold.is_held != :yes
  if is_guarded {
    @open_if(Condition { text: @truth(hold.is_held, identifiers) })
  }

  @statement(frame.release_codes[hold.release.code])
  if is_guarded { @close() }
}

// Unless a path holds something that the loop has kept, the index may be unset, or another loop's.
fn Writer.unwind(edit self, unwinding: Unwinding, frame: Frame, identifiers: Identifiers) {
  var holds = unwinding.holds.reversed()
  is_guarded = holds.all(hold => hold.is_held != :yes)
  if is_guarded {
    var any_is_held = @truth(holds[0].is_held, identifiers)
    for hold in holds[1..] {
      flag = @truth(hold.is_held, identifiers)
      any_is_held = fill(@loops().either, [("left", any_is_held), ("right", flag)])
    }

    @open_if(Condition { text: any_is_held })
    if holds.size == 1 { holds[0].is_held = :yes }
  }

  @open(with_index(@loops().open_unwinding, frame.indexes[unwinding.index]))
  @statement(with_index(@loops().count_down, frame.indexes[unwinding.index]))
  for hold in holds + unwinding.older.reversed() { @release(hold, frame, identifiers) }
  @close()
  if is_guarded { @close() }
}

fn Writer.assign(edit self, name: Str, value: Str) {
  template = if value.has(',') { @syntax.comma_value } else { `$value` }
  whole = fill(template, [("value", value.trim_start())])
  @statement(fill(@syntax.assign, [("name", name), ("value", whole)]))
}

// In Python, a newline before the value would end the statement.
fn Writer.return_with(edit self, value: Text?) {
  text = value else return @statement(@syntax.return_nothing)
  @statement(fill(@syntax.return_value, [("value", text.trim_start())]))
}

fn Writer.open_if(edit self, condition: Condition) {
  template = if condition.is_negated { @syntax.open_if_not } else { @syntax.open_if }
  @open(fill(template, [("condition", condition.text)]))
}

fn Writer.open(edit self, text: Str) {
  @statement(text)
  @depth += 1
  @is_block_empty = true
}

fn Writer.close(edit self) {
  @end_block()
  @statement(@syntax.close)
}

fn Writer.end_block(edit self) {
  if @is_block_empty { @statement(@syntax.empty_block) }
  @depth -= 1
  @is_block_empty = false
}

// Indents each line of the text. Blank text writes nothing.
fn Writer.statement(edit self, text: Str) {
  if text.is_blank() { return }
  for line in text.lines() {
    if not line.is_empty() { @text.add(@syntax.indent.repeat(@depth)) }
    @text.add("{line}\n")
  }

  @is_block_empty = false
}
