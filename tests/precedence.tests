// Which refusal an author gets for a procedure that has several faults. `build` gives the order.

import cleanup { Step, branch, call, release, repeat }
import ./samples { blocked, get, give, keeping, handed_over, use, verdict }

fn late_use() -> List<Step> { [get("a"), give("a"), use("a")] }

// The first loop keeps one variable, and the release counts `i` down.
fn one_variable() -> List<Step> {
  [repeat("k", "k < n", [get("v")], ["v"]), keeping(["p[i]"]), release("p[i]")]
}

fn one_index_twice() -> List<Step> { [keeping(["p[i]"]), keeping(["q[i]"])] }

test "a malformed step comes before a release out of order, and that before a late use" {
  steps = late_use() + [get("b"), get("c"), release("b")]
  expect verdict(steps) == "step 6: {blocked("b", "c")}"
  expect verdict(steps + [branch("", [])]) == "step 7: the condition is blank"
}

test "a late use comes before an index that's still needed" {
  expect verdict(one_index_twice()) == "step 2: another loop may still need the index i"
  expect verdict(one_index_twice() + late_use()) == "step 5: {handed_over("a")}"
}

test "an index that's still needed comes before one that was counted down" {
  expect verdict(one_variable() + [call("work(i);")] + one_index_twice())
    == "step 6: another loop may still need the index i"
}

test "keeping one variable comes last" {
  expect verdict(one_variable())
    == "step 1.loop.1: v is kept, but each round would overwrite it, so its name needs the loop's index"

  reading = one_variable() + [call("work(i);")]
  expect verdict(reading) == "step 4: i is read after it may have been counted down"
  expect verdict(reading + late_use()) == "step 7: {handed_over("a")}"
}
