// When a name can be acquired again, and whether that makes it usable.

import cleanup {
  Description, Failure, Step, acquire, branch, call, fails_if, finish, release, repeat, transfer,
}
import ./samples { get, get_or, give, handed_over, hold, use, verdict, verdict_as_is }

test "a resource that may be held can't be acquired over" {
  expect verdict_as_is([branch("c", [hold("a")]), hold("a")])
    == "step 2: a is acquired while it may still be held"
  expect verdict_as_is([get_or("a", Failure { condition: "!a", steps: [hold("a")] })]) == "built"
}

test "a name can be used again once it's acquired again, or if the mention is no use" {
  expect verdict_as_is([hold("a"), give("a"), get_or("a", fails_if("!a")), use("a")]) == "built"
  expect verdict_as_is([hold("a"), give("a"), call("a = NULL;").ignoring(["a"])]) == "built"
}

test "acquiring a name again can't read the value that was handed over" {
  again = each(
    acquire("a", "a = dup(a);", "put(a);"),
    acquire("a", "", "put(a);", fails_if("!(a = dup(a))")),
  )

  expect cleanup.build(Description {
    header: "f()",
    steps: [hold("a"), give("a"), again],
  }) fails cleanup.Refusal { step: "3", reason: :used_after_handover("a") }

  expect verdict_as_is([hold("a"), give("a"), again.ignoring(["a"])]) == "built"
  expect verdict_as_is([again]) == "built"
}

test "acquiring a name again can't read the old value, even in its only mention" {
  again = each(
    acquire("a", "Py_INCREF(a);", "Py_DECREF(a);"),
    acquire("a", "a->refs++;", "put(a);"),
    acquire("a", "errno = 0;", "put(a);", fails_if("!(a = dup(a))")),
  )

  expect verdict_as_is([hold("a"), give("a"), again]) == "step 3: {handed_over("a")}"
  expect verdict_as_is([hold("a"), give("a"), again.ignoring(["a"])]) == "built"
}

type Effect = nothing | fills | reads

const expressions: List<(Text, Effect)> = [
  ("other()", :nothing),
  ("x.a", :nothing),
  ("a = get()", :fills),
  ("!(a=get())", :fills),
  ("x = a = get()", :fills),
  ("(a := get())", :fills),
  ("get(&a, 1)", :fills),
  ("get((void **)&a)", :fills),
  ("get(&mut a)", :fills),
  ("keep(a)", :reads),
  ("a == last", :reads),
  ("a += 1", :reads),
  ("a = dup(a)", :reads),
  ("*a = get()", :reads),
  ("*(int *)a = 1", :reads),
  ("a->next = get()", :reads),
  ("a[0] = get()", :reads),
  ("get(&a->next)", :reads),
  ("keep(ok &&a)", :reads),
  ("keep(mask&a)", :reads),
]

test "a name that's acquired again is never read before it's filled" {
  (first, second, condition) = (each(expressions), each(expressions), each(expressions))
  code = "{first.0}{each("; ", "\n")}{second.0}"
  result =
    verdict_as_is([hold("a"), give("a"), acquire("a", code, "put(a);", fails_if(condition.0))])

  effects = [first.1, second.1, condition.1].filter(effect => effect != :nothing)
  if effects.first() == Effect.reads {
    expect result == "step 3: {handed_over("a")}"
  } else if first.1 == :nothing or second.1 == :nothing {
    expect result == "built"
  }
}

fn open(code: Str, condition: Str = "fd < 0") -> Step {
  acquire("fd", code, "close(fd);", fails_if(condition, "fd"))
}

test "a name that's filled by assignment is new, even if the step then fails" {
  again = each(
    open("fd = open(p);"),
    open("fd = open(p);").ignoring(["fd"]),
    open("", "(fd = open(p)) < 0"),
  )

  expect verdict([again, give("fd"), again]) == "built"
}

test "a name that isn't assigned still has its old value if the step fails" {
  again = each(
    open("open_into(&fd);"),
    open("", "open_into(&fd)"),
    open("open_into(&fd);", "(fd = check()) < 0"),
    open("OPEN();", "failed"),
    open("fd = dup(fd);").ignoring(["fd"]),
  )

  expect verdict([again, give("fd"), again]) == "step 3.failure.1: {handed_over("fd")}"
}

test "a failed step only makes its own name new, and doesn't hold it" {
  again = get_or("a", Failure { condition: "!a", steps: [] })
  start = [hold("a"), hold("fd"), give("a"), give("fd"), again]
  expect verdict_as_is(start + [use("a")]) == "built"
  expect verdict_as_is(start + [use("fd")]) == "step 6: {handed_over("fd")}"
  expect verdict_as_is(start + [give("a")]) == "step 6: a is handed over, but may not be held"
}

fn pushing(name: Str) -> Step {
  repeat("i", "i < n", [acquire(name, "{name} = push(s);", "pop(s);")], [name])
}

test "a loop that keeps a name doesn't make it usable again, since it may run no rounds" {
  (parting, how): (Step, Text) = each(
    (release("node"), "released"),
    (give("node"), "handed over"),
    (branch("c", [release("node")], [release("node")]), "released"),
  )

  step = each(
    use("node"),
    give("node"),
    branch("node->ready", []),
    release("node").using(["node"]),
    repeat("j", "more(node)", []),
  )

  expect verdict([get("node"), parting, pushing("node"), step])
    == "step 4: node is used after it may have been {how}"
}

test "one path that parts with the name before the loop is enough, and so is a round's end" {
  expect verdict([branch("c", [get("node"), give("node")]), pushing("node"), use("node")])
    == "step 3: {handed_over("node")}"
  expect verdict([repeat("j", "c", [pushing("node"), use("node")])])
    == "step 1.loop.2: {handed_over("node")}"
  expect verdict([pushing("node"), use("node")]) == "built"
}

test "a later release can't use a kept name that was gone, but one of the same round can" {
  start: List<Step> = [get("node"), give("node")]
  link = acquire("link", "", "unlink(node);")
  expect verdict(start + [pushing("node"), link])
    == "step 5: releasing link uses node, which may have been handed over"
  node = acquire("node", "get(&node);", "put(node);")
  expect verdict(start + [repeat("i", "c", [node, link], ["node", "link"])]) == "built"
}

test "such a name's rounds can still be handed over or released, but only once" {
  start = [get("node"), each(release("node"), give("node")), pushing("node")]
  (parting, how): (Step, Text) = each(
    (release("node", each(false, true)), "released"),
    (transfer(["node"], "take(s);"), "handed over"),
    (transfer([], "take(s);", if_held: ["node"]), "handed over"),
  )

  expect verdict(start[..] + [parting, get("node"), use("node")]) == "built"
  expect verdict(start[..] + [branch("c", [finish("1", ["node"])])]) == "built"
  expect verdict(start[..] + [parting, transfer([], "", if_held: ["node"])])
    == "step 5: node is used after it may have been {how}"
}

test "a kept name that mentions its loop's index can be used after the loop" {
  expect verdict([pushing("m[i]"), release("m[i]"), pushing("m[i]"), use("m[i]")]) == "built"
  expect verdict([get("m[j]"), release("m[j]"), pushing("m[j]"), use("m[j]")])
    == "step 4: m[j] is used after it may have been released"
}

test "a kept name that only mentions another loop's index can't" {
  steps = [repeat("j", "j < n", []), get("p[j]"), release("p[j]"), pushing("p[j]"), use("p[j]")]
  expect verdict(steps) == "step 5: p[j] is used after it may have been released"
}
