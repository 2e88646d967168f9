// The steps, verdicts and procedures that the tests share.

import cleanup {
  Description, Failure, Step, Style, acquire, branch, call, fails_if, finish, repeat, transfer,
}

// If this fails, the procedure returns -1.
pub fn get(name: Str) -> Step { get_or(name, fails_if("!{name}", "-1")) }

// This can't fail.
pub fn hold(name: Str) -> Step { get_or(name, none) }

pub fn get_or(name: Str, failure: Failure?) -> Step {
  acquire(name, "{name} = get();", "put({name});", failure)
}

pub fn give(name: Str) -> Step { transfer([name], "take({name});") }
pub fn use(name: Str) -> Step { call("use({name});") }
pub fn keeping(names: List<Text>) -> Step { repeat("i", "i < n", names.map(get), names) }

// Returns "built" or the refusal, for a procedure that runs these steps and then returns 0.
pub fn verdict(steps: List<Step>) -> Text { verdict_as_is(steps + [finish("0")], "int") }

// This adds no last step.
pub fn verdict_as_is(steps: List<Step>, result_type: Text? = none) -> Text {
  _ = cleanup.build(Description { header: "f()", result_type, steps }) catch e { return "{e}" }
  "built"
}

pub fn handed_over(name: Str) -> Text { "{name} is used after it may have been handed over" }

pub fn blocked(name: Str, newer: Str) -> Text {
  "{name} is released, but a newer {newer} may still be held"
}

pub fn returning_int(steps: List<Step>) -> cleanup.Procedure {
  cleanup.build(Description { header: "int f(void)", result_type: "int", steps })
}

// Returns the Python for a procedure that runs these steps and then returns 0. It leaves out the
// header, and that last return if it has no cleanup.
pub fn python(steps: List<Step>) -> Text {
  code = returning_int(steps + [finish("0")]).emit(cleanup.python, :nested)
  code.trim_prefix("int f(void):\n").trim_suffix("    return 0\n")
}

// Returns the C for just these steps, in each style.
pub fn code_of(steps: List<Step>) -> Text {
  description = Description { header: "f()", result_type: "T", steps }
  cleanup.build(description).emit(cleanup.c, each(Style.all))
}

pub fn straight() -> cleanup.Procedure {
  returning_int([
    get("a"),
    get("b"),
    call("rc = work(a, b);", fails_if("rc", "rc")),
    finish("b->n"),
  ])
}

pub fn kept_on_success() -> cleanup.Procedure {
  returning_int([get("a"), get("b"), get("c"), finish("0", ["a", "b", "c"])])
}

pub fn disagreeing() -> cleanup.Procedure {
  returning_int([get("a"), branch("big", [get("b")], [transfer(["a"], "give(a);")]), finish("0")])
}
