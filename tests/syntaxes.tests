// What can go wrong with a Syntax of the caller's own.

import cleanup {
  Description, Labels, Loops, Style, Syntax, acquire, branch, call, fails_if, finish,
}
import ./samples { get, returning_int }

test "a variable in a template isn't captured by an added one" {
  traced = Syntax {
    ..cleanup.python,
    open_procedure: "$header:\n    result = enter()",
    return_value: "return leave(result, $value)",
  }

  code = returning_int([get("a"), finish("1")]).emit(traced, :nested)
  expect code.ends_with("return leave(result, result_2)\n")
}

test "a syntax with no way to return is refused" {
  steps = [acquire("a", "a = get();", "put(a);", fails_if("!a"))]
  procedure = cleanup.build(Description { header: "void f(void)", steps })
  _ = procedure.emit(Syntax { ..cleanup.c, return_nothing: "" }, each(Style.all)) catch e {
    expect "{e}" == "the syntax's return_nothing can't be blank"
    return
  }

  expect false
}

// Returns C's syntax once for each of its templates, with that one replaced.
fn with_each_template(change: fn(Str) -> Text) -> List<(Text, Syntax)> {
  c = cleanup.c
  labels = c.labels else panic("C has labels")
  loops = c.loops else panic("C has loops")
  [
    ("open_procedure", Syntax { ..c, open_procedure: change(c.open_procedure) }),
    ("open_if", Syntax { ..c, open_if: change(c.open_if) }),
    ("open_if_not", Syntax { ..c, open_if_not: change(c.open_if_not) }),
    ("otherwise", Syntax { ..c, otherwise: change(c.otherwise) }),
    ("close", Syntax { ..c, close: change(c.close) }),
    ("empty_block", Syntax { ..c, empty_block: change(c.empty_block) }),
    ("declare_result", Syntax { ..c, declare_result: change(c.declare_result) }),
    ("declare_flag", Syntax { ..c, declare_flag: change(c.declare_flag) }),
    ("assign", Syntax { ..c, assign: change(c.assign) }),
    ("true_value", Syntax { ..c, true_value: change(c.true_value) }),
    ("false_value", Syntax { ..c, false_value: change(c.false_value) }),
    ("return_value", Syntax { ..c, return_value: change(c.return_value) }),
    ("return_nothing", Syntax { ..c, return_nothing: change(c.return_nothing) }),
    ("comma_value", Syntax { ..c, comma_value: change(c.comma_value) }),
    ("jump", Syntax { ..c, labels: Labels { ..labels, jump: change(labels.jump) } }),
    ("label", Syntax { ..c, labels: Labels { ..labels, label: change(labels.label) } }),
    ("start", Syntax { ..c, loops: Loops { ..loops, start: change(loops.start) } }),
    ("open", Syntax { ..c, loops: Loops { ..loops, open: change(loops.open) } }),
    ("count_up", Syntax { ..c, loops: Loops { ..loops, count_up: change(loops.count_up) } }),
    (
      "open_unwinding",
      Syntax { ..c, loops: Loops { ..loops, open_unwinding: change(loops.open_unwinding) } },
    ),
    ("count_down", Syntax { ..c, loops: Loops { ..loops, count_down: change(loops.count_down) } }),
    ("either", Syntax { ..c, loops: Loops { ..loops, either: change(loops.either) } }),
  ]
}

test "an added name gets a number if any template has it" {
  (_, target) = each(with_each_template(template => "{template} /* result has_a release_a */"))
  code = samples.disagreeing().emit(target, :labeled)
  expect ["int result_2;", "int has_a_2 = 0;", "goto release_a_2;"].all(it => code.contains(it))
}

test "a template can only be blank if some language has nothing to write there" {
  (field, target) = each(with_each_template(_ => " "))
  steps = [
    acquire("a", "a = get();", "put(a);", fails_if("!a")),
    branch("c", [call("x();")], [call("y();")]),
  ]
  procedure = cleanup.build(Description { header: "void f(void)", steps })
  is_accepted = { procedure.emit(target, each(Style.all)).size > 0 } catch _ { false }
  expect is_accepted
    == (field is "close" | "empty_block" | "declare_result" | "true_value" | "false_value")
}

test "a procedure with a result doesn't need a way to return nothing" {
  target = Syntax { ..cleanup.c, return_nothing: "" }
  style = each(Style.all)
  expect samples.straight().emit(target, style) == samples.straight().emit(cleanup.c, style)
}
