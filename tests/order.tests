// An early release has to keep to the reverse order of acquisition.

import cleanup { Step, acquire, branch, call, fails_if, finish, release, repeat, transfer }
import ./samples { blocked, get, give, keeping, verdict }

test "a resource can't be released while a newer one is held, whatever becomes of that one" {
  early = [get("a"), get("b"), release("a", each(false, true))]
  later: List<Step> = each([], [give("b")], [release("b")], [branch("c", [finish("0", ["b"])])])
  expect verdict(early + later) == "step 3: {blocked("a", "b")}"
  expect verdict([get("a"), acquire("b", "", "put(a, b);"), release("a")])
    == "step 3: {blocked("a", "b")}"
}

test "it can once the newer one has gone, and a transfer can go out of order" {
  start = [get("a"), get("b")]
  expect verdict(start + [each(release("b"), give("b")), release("a")]) == "built"
  expect verdict(start + [transfer(["a"], "put(a);")]) == "built"
}

test "one path that holds a newer resource is enough" {
  (a, b) = (get("a"), get("b"))
  expect verdict([branch("x", [a, b], [b, a]), release("b")]) == "step 2: {blocked("b", "a")}"
  expect verdict([a, branch("x", [b]), release("a")]) == "step 3: {blocked("a", "b")}"
  expect verdict([a, b, transfer(["b"], "", fails_if("take(b)", "1")), release("a")]) == "built"
}

test "a newer resource is no obstacle on a path that doesn't hold the one that's released" {
  (a, b) = (get("a"), get("b"))
  apart: List<Step> = each(
    [branch("x", [a], [b])],
    [branch("x", [b, a], [b])],
    [a, b, branch("x", [give("a")], [give("b")])],
    [a, branch("x", [release("a"), b])],
  )

  expect verdict(apart + [release("a", if_held: true), call("work();")]) == "built"
}

test "two names that one loop keeps alternate, so neither can be released before the other" {
  both = keeping(["p[i]", "q[i]"])
  (name, other) = each(("p[i]", "q[i]"), ("q[i]", "p[i]"))
  expect verdict([both, release(name)]) == "step 2: {blocked(name, other)}"
  expect verdict([both, give(other), release(name)]) == "built"

  apart: List<Step> = each(
    [branch("x", [keeping([name])], [keeping([other])])],
    [both, branch("x", [give(name)], [give(other)])],
  )

  expect verdict(apart + [release(name, if_held: true)]) == "built"
}

test "what earlier rounds have kept is newer than what came before the loop" {
  leaving = branch("c", [release("dev"), finish("1")])
  expect verdict([get("dev"), repeat("i", "c", [leaving, get("m[i]")], ["m[i]"])])
    == "step 2.loop.1.then.1: {blocked("dev", "m[i]")}"
  expect verdict([get("dev"), keeping(["m[i]"]), release("dev")])
    == "step 3: {blocked("dev", "m[i]")}"
}

test "a round's own resources aren't in the way once it has ended" {
  leaving = branch("c", [release("dev"), finish("1")])
  expect verdict([get("dev"), repeat("i", "c", [leaving, get("tmp")]), release("dev")]) == "built"
}

test "a loop whose rounds all finish has kept nothing that's in the way" {
  once = repeat("i", "c", [get("p[i]"), get("q[i]"), finish("1")], ["p[i]", "q[i]"])
  expect verdict([get("dev"), once, release(each("dev", "p[i]"))]) == "built"
}
