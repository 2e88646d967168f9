// Procedures that the tests of each style share.

import cleanup { Description, Step, acquire, branch, call, fails_if, finish, repeat, transfer }

pub fn get(name: Str) -> Step {
  acquire(name, "{name} = get();", "put({name});", fails_if("!{name}", "-1"))
}

pub fn keeping(names: List<Text>) -> Step { repeat("i", "i < n", names.map(get), names) }

pub fn returning_int(steps: List<Step>) -> cleanup.Procedure {
  cleanup.build(Description { header: "int f(void)", result_type: "int", steps })
}

pub fn verdict(steps: List<Step>) -> Text {
  _ = returning_int(steps + [finish("0")]) catch e { return "{e}" }
  "built"
}

pub fn give(name: Str) -> Step { transfer([name], "take({name});") }
pub fn use(name: Str) -> Step { call("use({name});") }
pub fn handed_over(name: Str) -> Text { "{name} is used after it may have been handed over" }

pub fn blocked(name: Str, newer: Str) -> Text {
  "{name} is released, but a newer {newer} may still be held"
}

pub fn straight() -> cleanup.Procedure {
  returning_int([
    get("a"),
    get("b"),
    call("rc = work(a, b);", fails_if("rc", "rc")),
    finish("b->n"),
  ])
}

pub fn kept_on_success() -> cleanup.Procedure {
  returning_int([get("a"), get("b"), get("c"), finish("0", ["a", "b", "c"])])
}

pub fn disagreeing() -> cleanup.Procedure {
  returning_int([get("a"), branch("big", [get("b")], [transfer(["a"], "give(a);")]), finish("0")])
}
