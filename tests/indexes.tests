// The added code mustn't change an index that something still needs.

import cleanup { Step, acquire, branch, call, finish, release, repeat, transfer }
import ./samples { blocked, get, give, keeping, verdict }

fn over(index: Str, steps: List<Step> = [], keeps: List<Text> = []) -> Step {
  repeat(index, "{index} < n", steps, keeps)
}

fn lock() -> Step {
  acquire("locks[i]", "lock(&locks[i]);", "unlock(&locks[i]);")
}

fn needed(name: Str, index: Str) -> Text {
  "releasing {name} needs {index}, which this loop would change"
}

test "an index can't be used again while what its loop kept may be held" {
  (first, second) = (keeping(["a[i]"]), keeping(["b[i]"]))
  in_use = "another loop may still need the index i"
  expect verdict([each(first, branch("c", [first])), second]) == "step 2: {in_use}"
  expect verdict([first, branch("c", [give("a[i]")]), repeat("i", "c", [])]) == "step 3: {in_use}"
  expect verdict([first, give("a[i]"), second]) == "built"
  expect verdict([branch("c", [first], [second])]) == "built"
  expect verdict([repeat("j", "c", [first]), second]) == "built"
}

test "a loop can't start while a held resource's release mentions its index" {
  (search, work) = (repeat("i", "busy[i]", []), over("i", [call("work(i);")]))
  later: List<Step> = each([], [give("locks[i]")], [release("locks[i]")])
  expect verdict([search, lock(), work] + later) == "step 3: {needed("locks[i]", "i")}"
  expect verdict([search, branch("c", [lock()]), work]) == "step 3: {needed("locks[i]", "i")}"
  expect verdict([get("i"), over("i")]) == "step 2: {needed("i", "i")}"
  expect verdict([lock(), over("i", [finish("1")])]) == "step 2: {needed("locks[i]", "i")}"
}

test "it can if it has another index, or no path to it holds the resource" {
  expect verdict([lock(), over("j")]) == "built"
  expect verdict([lock(), each(release("locks[i]"), give("locks[i]")), over("i")]) == "built"
  expect verdict([branch("c", [lock()], [over("i")])]) == "built"
  expect verdict([over("i", [lock()]), over("i")]) == "built"
}

test "only the release that a path would run counts" {
  (plain, indexed) = (acquire("a", "", "put(a);"), acquire("a", "", "put(a, i);"))
  expect verdict([indexed, release("a"), plain, over("i")]) == "built"
  expect verdict([branch("c", [plain], [indexed]), over("i")]) == "step 2: {needed("a", "i")}"
}

test "an index is found in a release just as a resource's name is" {
  hidden = each("put(s.i);", "put(s->i);", `put("i");`, "put(ii);")
  expect verdict([acquire("locks[i]", "lock(i);", hidden), over("i")]) == "built"
  found = each("put(s . i);", "put(); /* s.i */")
  expect verdict([acquire("a", "", found), over("s.i")]) == "step 2: {needed("a", "s.i")}"
}

test "what an outer loop's earlier round has kept is held too" {
  round = [repeat("j", "busy[j]", []), acquire("slot", "lock(j);", "unlock(j);")]
  expect verdict([over("i", round, ["slot"])]) == "step 1.loop.1: {needed("slot", "j")}"
  expect verdict([over("i", round)]) == "built"
  expect verdict([over("i", round + [finish("1")], ["slot"])]) == "built"
}

test "releasing what a loop keeps needs each index that its own index mentions" {
  hold = acquire("ref", "hold();", "drop();")
  expect verdict([over("refs[i]", [hold], ["ref"]), over("i")]) == "step 2: {needed("ref", "i")}"
  expect verdict([over("refs[i]", [hold]), over("i")]) == "built"
  expect verdict([over("i", [over("refs[i]", [hold], ["ref"])]), over("i")]) == "built"
}

fn holding() -> Step {
  over("dev->n", [acquire("ref", "hold();", "drop();")], ["ref"])
}

const lost_dev = "releasing ref uses dev, which may have been handed over"

test "releasing what a loop keeps uses each resource that its index mentions" {
  start: List<Step> = [get("dev"), holding()]
  expect verdict(start + [give("dev")]) == "step 4: {lost_dev}"
  expect verdict(start + [give("dev"), release("ref")]) == "step 4: {lost_dev}"
  expect verdict(start + [release("dev")]) == "step 3: {blocked("dev", "ref")}"
  expect verdict([get("list"), over("i", start + [give("dev")])]) == "step 2: {lost_dev}"
  expect verdict([holding(), get("dev")])
    == "step 2: releasing ref uses dev, which would be released first"
}

test "an exit inside the loop counts the index down too" {
  leaving = branch("c", [give("dev"), finish("1")])
  expect verdict([get("dev"), over("dev->n", [leaving, acquire("ref", "", "drop();")], ["ref"])])
    == "step 2.loop.1.then.2: {lost_dev}"
}

test "the resource can go with the rounds, after them, or to the caller" {
  rest: List<Step> = each(
    [transfer(["dev", "ref"], "take(dev);")],
    [release("ref"), give("dev")],
    [branch("c", [finish("dev", ["dev"])])],
  )

  expect verdict([get("dev"), holding()] + rest) == "built"
}

test "releasing a round's own resource doesn't use the index" {
  round = [acquire("ref", "hold();", "drop();"), branch("c", [give("dev"), finish("1")])]
  expect verdict([get("dev"), over("dev->n", round)]) == "built"
}

test "only the loop can be `ignoring` what its index mentions" {
  hold = acquire("ref", "hold();", "drop();")
  expect verdict([get("dev"), holding().ignoring(["dev"]), give("dev")]) == "built"
  expect verdict([get("dev"), over("dev->n", [hold.ignoring(["dev"])], ["ref"]), give("dev")])
    == "step 4: {lost_dev}"
}

test "an index may mention the name that its loop keeps, as that name's own release may" {
  (index, name) = each(("i", "i"), ("stack->n", "stack"))
  expect verdict([over(index, [acquire(name, "push();", "pop();")], [name])]) == "built"
}
