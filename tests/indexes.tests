// The added code mustn't change an index that something still needs. test/cases.stet runs the
// owner's examples that are built.

import cleanup { Step, acquire, branch, call, finish, release, repeat }
import ./samples { get, give, verdict }

fn over(index: Str, steps: List<Step> = [], keeps: List<Text> = []) -> Step {
  repeat(index, "{index} < n", steps, keeps)
}

fn lock() -> Step {
  acquire("locks[i]", "lock(&locks[i]);", "unlock(&locks[i]);")
}

fn needed(name: Str, index: Str) -> Text {
  "releasing {name} needs {index}, which this loop would change"
}

test "a loop can't start while a held resource's release mentions its index" {
  (search, work) = (repeat("i", "busy[i]", []), over("i", [call("work(i);")]))
  later: List<Step> = each([], [give("locks[i]")], [release("locks[i]")])
  expect verdict([search, lock(), work] + later) == "step 3: {needed("locks[i]", "i")}"
  expect verdict([search, branch("c", [lock()]), work]) == "step 3: {needed("locks[i]", "i")}"
  expect verdict([get("i"), over("i")]) == "step 2: {needed("i", "i")}"
  expect verdict([lock(), over("i", [finish("1")])]) == "step 2: {needed("locks[i]", "i")}"
}

test "it can if it has another index, or no path to it holds the resource" {
  expect verdict([lock(), over("j")]) == "built"
  expect verdict([lock(), each(release("locks[i]"), give("locks[i]")), over("i")]) == "built"
  expect verdict([branch("c", [lock()], [over("i")])]) == "built"
  expect verdict([over("i", [lock()]), over("i")]) == "built"
}

test "only the release that a path would run counts" {
  (plain, indexed) = (acquire("a", "", "put(a);"), acquire("a", "", "put(a, i);"))
  expect verdict([indexed, release("a"), plain, over("i")]) == "built"
  expect verdict([branch("c", [plain], [indexed]), over("i")]) == "step 2: {needed("a", "i")}"
}

test "an index is found in a release just as a resource's name is" {
  hidden = each("put(s.i);", "put(s->i);", `put("i");`, "put(ii);")
  expect verdict([acquire("locks[i]", "lock(i);", hidden), over("i")]) == "built"
  found = each("put(s . i);", "put(); /* s.i */")
  expect verdict([acquire("a", "", found), over("s.i")]) == "step 2: {needed("a", "s.i")}"
}

test "what an outer loop's earlier round has kept is held too" {
  round = [repeat("j", "busy[j]", []), acquire("slot", "lock(j);", "unlock(j);")]
  expect verdict([over("i", round, ["slot"])]) == "step 1.loop.1: {needed("slot", "j")}"
  expect verdict([over("i", round)]) == "built"
  expect verdict([over("i", round + [finish("1")], ["slot"])]) == "built"
}

test "releasing what a loop keeps needs each index that its own index mentions" {
  hold = acquire("ref", "hold();", "drop();")
  expect verdict([over("refs[i]", [hold], ["ref"]), over("i")]) == "step 2: {needed("ref", "i")}"
  expect verdict([over("refs[i]", [hold]), over("i")]) == "built"
  expect verdict([over("i", [over("refs[i]", [hold], ["ref"])]), over("i")]) == "built"
}
