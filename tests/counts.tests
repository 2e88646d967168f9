// The author's text can't read an index that a release has counted down.

import cleanup { Step, acquire, branch, call, fails_if, finish, release, repeat, transfer }
import ./samples { get, give, keeping, use, verdict }

fn counted(index: Str) -> Text { "{index} is read after it may have been counted down" }
fn batch() -> Step { repeat("j", "j < 4 && more()", [get("buf[j]")], ["buf[j]"]) }

test "an outer loop's condition can't read an index that a round's end has counted down" {
  (flush, is_full) = ("flush(buf, j);", "i == 0 || j == 4")
  expect verdict([repeat("i", is_full, [batch(), call(flush)])]) == "step 1: {counted("j")}"
  expect verdict([repeat("i", is_full, [batch(), transfer(["buf[j]"], flush)])]) == "built"
  expect verdict([repeat("i", "i < n", [batch(), call(flush).using(["buf[j]"])])]) == "built"
}

test "nor can a later round, or a step after the loop" {
  expect verdict([repeat("i", "c", [use("j"), batch()])]) == "step 1.loop.1: {counted("j")}"
  expect verdict([repeat("i", "c", [batch()]), use("j")]) == "step 2: {counted("j")}"
  expect verdict([repeat("i", "c", [use("j"), batch(), finish("j")]), use("j")]) == "built"
}

test "no kind of text can read an index that an early release has counted down" {
  step = each(
    finish("i"),
    use("i"),
    call("", fails_if("i > 2", "-1")),
    branch("i > 2", []),
    transfer([], "take(i);"),
    acquire("a", "lock(i);", "unlock();"),
    acquire("a", "lock();", "unlock(i);"),
    acquire("a", "lock();", "unlock();", fails_if("i > 2", "-1")),
    repeat("j", "j < i", []),
    repeat("counts[i]", "more()", []),
  )

  releasing = each(release("m[i]"), release("m[i]", true), branch("c", [], [release("m[i]")]))
  expect verdict([keeping(["m[i]"]), releasing, branch("c", [step])])
    == "step 3.then.1: {counted("i")}"
}

test "an index can be read until it's counted down, and once another loop has started on it" {
  (kept, again) = (keeping(["m[i]"]), repeat("i", "i < n", [use("i")]))
  expect verdict([kept, use("i")]) == "built"
  expect verdict([kept, give("m[i]"), release("m[i]", true), use("i")]) == "built"
  expect verdict([kept, branch("c", [release("m[i]"), finish("1")]), use("i")]) == "built"
  expect verdict([kept, release("m[i]"), again, use("i")]) == "built"
  expect verdict([kept, release("m[i]"), branch("c", [again]), use("i")])
    == "step 4: {counted("i")}"
}

test "only releasing a loop's rounds counts its index down" {
  once = repeat("i", "c", [get("m[i]"), finish("1")], ["m[i]"])
  expect verdict([once, release("m[i]"), use("i")]) == "built"
  expect verdict([repeat("i", "c", [get("tmp"), release("tmp"), use("i")]), use("i")]) == "built"
  expect verdict([keeping(["m[i]"]), repeat("j", "j < i", [get("tmp")]), use("i")]) == "built"
}

test "a step can't be `ignoring` an index" {
  steps = [keeping(["p[i]"]), release("p[i]"), call("work(i);").ignoring(["i"])]
  expect verdict(steps) == "step 3: no step acquires i"
}

test "a name that's listed isn't text, and neither is a member or a plain string" {
  step = each(release("m[i]", true), call(`log("i", s.i, s->i, ii);`))
  expect verdict([keeping(["m[i]"]), release("m[i]"), step]) == "built"
}

test "a loop that has an enclosing loop's index is refused for that" {
  expect verdict([repeat("i", "i < n", [keeping(["m[i]"])])])
    == "step 1.loop.1: another loop may still need the index i"
}
