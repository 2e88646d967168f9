import cleanup { Description, Failure, Step, acquire, branch, call, fails_if, finish, transfer }
import ./samples { get, get_or, give, handed_over, hold, returning_int, verdict, verdict_as_is }

test "a procedure with no result may just end" {
  expect verdict_as_is([]) == "built"
  expect verdict_as_is([get_or("a", fails_if("!a")), call("use(a);")]) == "built"
}

test "every path has to return a value, or none may" {
  expect verdict_as_is([branch("c", [finish("1")], [finish("2")])], "int") == "built"
  expect verdict_as_is([branch("c", [finish("1")])], "int")
    == "at the end: the procedure has to return a value"
  expect verdict([call("", fails_if("c"))])
    == "step 1.failure.1: the procedure has to return a value"
  expect verdict_as_is([finish(" ")], "int") == "step 1: the procedure has to return a value"
  expect verdict_as_is([finish("0")])
    == "step 1: the procedure has no result type, so it can't return a value"
}

test "a step that could never run is refused, and not dropped" {
  expect verdict_as_is([branch("c", [finish()], [finish()]), call("f();")])
    == "step 2: every path has finished before this step"
  expect verdict_as_is([branch("c", [], [finish(), call("f();")])])
    == "step 1.otherwise.2: every path has finished before this step"
}

test "a misspelled resource is refused wherever it's listed" {
  step = each(
    transfer(["b"], ""),
    transfer([], "", if_held: ["b"]),
    finish(gives: ["b"]),
    call("f();").using(["b"]),
    call("f();").ignoring(["b"]),
  )

  expect verdict_as_is([hold("a"), step]) == "step 2: no step acquires b"
}

test "a name, a release or a condition can't be blank" {
  expect verdict_as_is([acquire(" ", "get();", "put();")]) == "step 1: the resource has no name"
  expect verdict_as_is([acquire("a", "get();", "")]) == "step 1: the resource has no release"
  expect verdict_as_is([branch("", [])]) == "step 1: the condition is blank"
  expect verdict_as_is([get_or("a", fails_if("\n"))]) == "step 1: the condition is blank"
}

test "every kind of step is refused if it uses what was handed over" {
  step = each(
    call("use(a);"),
    call("", fails_if("a->bad", "1")),
    call("use(alias);").using(["a"]),
    acquire("b", "b = from(a);", "put(b);"),
    branch("a->ready", []),
    transfer(["a"], ""),
    transfer([], "", if_held: ["a"]),
    finish("a->size"),
    finish("0", ["a"]),
  )

  expect verdict([hold("a"), give("a"), branch("c", [step])]) == "step 3.then.1: {handed_over("a")}"
}

test "a handover on one path is enough, unless that path has finished" {
  expect verdict_as_is([hold("a"), branch("c", [], [give("a")]), call("use(a);")])
    == "step 3: {handed_over("a")}"
  expect verdict_as_is([hold("a"), branch("c", [give("a"), finish()]), call("use(a);")]) == "built"
  expect verdict_as_is([hold("a"), branch("c", [give("a")], [call("use(a);")])]) == "built"
}

test "a name can be used again once it's acquired again, or if the mention is no use" {
  expect verdict_as_is([hold("a"), give("a"), get_or("a", fails_if("!a")), call("use(a);")])
    == "built"
  expect verdict_as_is([hold("a"), give("a"), call("a = NULL;").ignoring(["a"])]) == "built"
}

test "a failed transfer leaves the resource usable, unless it's taken even on failure" {
  failure = Failure { condition: "give(a) < 0", steps: [call("log(a);"), finish()] }
  expect verdict_as_is([hold("a"), transfer(["a"], "", failure)]) == "built"
  expect verdict_as_is([hold("a"), transfer(["a"], "", failure, true)])
    == "step 2.failure.1: {handed_over("a")}"
}

test "a transfer's condition can't use what its code has handed over" {
  expect verdict_as_is([hold("a"), transfer(["a"], "give(a);", fails_if("a->bad"))])
    == "step 2: {handed_over("a")}"
}

test "a resource can't be handed over twice in one step" {
  expect verdict_as_is([hold("a"), each(transfer(["a", "a"], ""), finish(gives: ["a", "a"]))])
    == "step 2: {handed_over("a")}"
}

test "only what's held can be handed over, unless it's marked as optional" {
  optional = each(branch("c", [hold("a")]), get_or("a", Failure { condition: "!a", steps: [] }))
  expect verdict_as_is([optional, give("a")]) == "step 2: a is handed over, but may not be held"
  expect verdict_as_is([optional, transfer([], "give(a);", if_held: ["a"])]) == "built"
  expect verdict_as_is([optional, finish(if_held: ["a"])]) == "built"
}

test "a resource that may be held can't be acquired over" {
  expect verdict_as_is([branch("c", [hold("a")]), hold("a")])
    == "step 2: a is acquired while it may still be held"
  expect verdict_as_is([get_or("a", Failure { condition: "!a", steps: [hold("a")] })]) == "built"
}

test "a release can't use what was handed over" {
  lock = acquire("lock", "take(a);", "drop(a);")
  unmet = "releasing lock uses a, which may have been handed over"
  expect verdict_as_is([hold("a"), lock, give("a")]) == "at the end: {unmet}"
  expect verdict_as_is([hold("a"), give("a"), acquire("lock", "", "drop(a);")])
    == "at the end: {unmet}"
  expect verdict_as_is([hold("a"), lock, give("a"), call("", fails_if("c")), give("lock")])
    == "step 4.failure.1: {unmet}"

  expect verdict_as_is([hold("a"), lock, give("a"), give("lock")]) == "built"
  expect verdict_as_is([hold("a"), lock, finish(gives: ["a"])]) == "built"
  expect verdict_as_is([hold("a"), branch("c", [lock], [give("a")])]) == "built"
}

test "a release can't use what would be released before it" {
  expect verdict_as_is([acquire("lock", "take();", "drop(a);"), hold("a")])
    == "step 2: releasing lock uses a, which would be released first"
}

test "acquiring a name again can't read the value that was handed over" {
  again = each(
    acquire("a", "a = dup(a);", "put(a);"),
    acquire("a", "", "put(a);", fails_if("!(a = dup(a))")),
  )

  expect cleanup.build(Description {
    header: "f()",
    steps: [hold("a"), give("a"), again],
  }) fails cleanup.Refusal { step: "3", reason: :used_after_handover("a") }

  expect verdict_as_is([hold("a"), give("a"), again.ignoring(["a"])]) == "built"
  expect verdict_as_is([again]) == "built"
}

test "a required resource has to be held, even beside an optional one" {
  start = [branch("c", [hold("a")]), branch("d", [hold("b")]), hold("kept")]
  step =
    each(transfer(["kept", "a"], "", if_held: ["b"]), finish(gives: ["kept", "a"], if_held: ["b"]))

  expect verdict_as_is(start + [step]) == "step 4: a is handed over, but may not be held"
}

test "each resource that a step lists is handed over" {
  start = [hold("a"), hold("b"), hold("c"), hold("d")]
  name = each("a", "b", "c", "d")
  late = handed_over(name)
  use = call("use({name});")
  expect verdict_as_is(start + [transfer(["a", "b"], "", if_held: ["c", "d"]), use])
    == "step 6: {late}"

  failure = Failure { condition: "failed", steps: [use, finish()] }
  expect verdict_as_is(start + [transfer(["a", "b"], "", failure, true, ["c", "d"])])
    == "step 5.failure.1: {late}"
  expect verdict_as_is(start + [transfer(["a", "b"], "", failure, false, ["c", "d"])]) == "built"
}

test "`using` and `ignoring` add up, and only cover their own step" {
  start = [hold("a"), hold("b"), hold("c"), give("a"), give("b")]
  expect verdict_as_is(start + [call("f(a, b);").ignoring(["a"]).ignoring(["c", "b"])]) == "built"
  expect verdict_as_is(start + [call("f(a, b);").ignoring(["b"])]) == "step 6: {handed_over("a")}"
  expect verdict_as_is(start + [call("").using(["c", "a"]).using(["c"])])
    == "step 6: {handed_over("a")}"
  expect verdict_as_is(start + [call("f(a);").ignoring(["a"]).using(["a"])])
    == "step 6: {handed_over("a")}"
  expect verdict_as_is(start + [branch("a", [call("f(a);")]).ignoring(["a"])])
    == "step 6.then.1: {handed_over("a")}"
}

test "code that's only spaces is blank, so the condition is the transfer" {
  expect verdict_as_is([hold("a"), transfer(["a"], each("", " ", "\t\n"), fails_if("give(a)"))])
    == "built"
}

test "names that only differ in a string are different resources" {
  (log, out) = (`files["log"]`, `files["out"]`)
  expect verdict_as_is([hold(log), finish(gives: [out])]) == "step 2: no step acquires {out}"
  expect verdict_as_is([hold(log), hold(out), give(out), call("use({log});")]) == "built"
}

test "a release declares an alias by naming the resource in a comment" {
  lock = acquire("lock", "take(alias);", "drop(alias); /* a */")
  expect verdict_as_is([hold("a"), lock, give("a")])
    == "at the end: releasing lock uses a, which may have been handed over"
}

test "a use isn't hidden by the strings around it" {
  code = each(
    `join(r"\", a, r"\");`,
    `join(r#"5" wide"#, a, r#"6" long"#);`,
    `join("""5" wide""", a, """6" long""")`,
    "put('\"');\njoin(\"two\nlines\", a, \"two\nmore\");",
    `print("\(a)")`,
  )

  expect verdict_as_is([hold("a"), give("a"), call(code)]) == "step 3: {handed_over("a")}"
}

test "a use isn't hidden by the raw strings of C++ or C#" {
  code = each(`join(R"(")", a, R"(")");`, `Join(@"\", a, @"\"); // "`, `Join(@$"\", a); // "`)
  steps = [get("a"), transfer(["a"], "take(a);"), call(code), finish("0")]
  expect verdict_as_is(steps, "int") == "step 3: {handed_over("a")}"
}

test "a use isn't hidden by a dot that joins two strings" {
  expect verdict_as_is([hold("$a"), give("$a"), call(`echo "x".$a;`)])
    == "step 3: {handed_over("$a")}"
}

test "acquiring a name again can't read the old value, even in its only mention" {
  again = each(
    acquire("a", "Py_INCREF(a);", "Py_DECREF(a);"),
    acquire("a", "a->refs++;", "put(a);"),
    acquire("a", "errno = 0;", "put(a);", fails_if("!(a = dup(a))")),
  )

  expect verdict_as_is([hold("a"), give("a"), again]) == "step 3: {handed_over("a")}"
  expect verdict_as_is([hold("a"), give("a"), again.ignoring(["a"])]) == "built"
}

type Effect = nothing | fills | reads

const expressions: List<(Text, Effect)> = [
  ("other()", :nothing),
  ("x.a", :nothing),
  ("a = get()", :fills),
  ("!(a=get())", :fills),
  ("x = a = get()", :fills),
  ("(a := get())", :fills),
  ("get(&a, 1)", :fills),
  ("get((void **)&a)", :fills),
  ("get(&mut a)", :fills),
  ("keep(a)", :reads),
  ("a == last", :reads),
  ("a += 1", :reads),
  ("a = dup(a)", :reads),
  ("*a = get()", :reads),
  ("*(int *)a = 1", :reads),
  ("a->next = get()", :reads),
  ("a[0] = get()", :reads),
  ("get(&a->next)", :reads),
  ("keep(ok &&a)", :reads),
  ("keep(mask&a)", :reads),
]

test "a name that's acquired again is never read before it's filled" {
  (first, second, condition) = (each(expressions), each(expressions), each(expressions))
  code = "{first.0}{each("; ", "\n")}{second.0}"
  result =
    verdict_as_is([hold("a"), give("a"), acquire("a", code, "put(a);", fails_if(condition.0))])

  effects = [first.1, second.1, condition.1].filter(effect => effect != :nothing)
  if effects.first() == Effect.reads {
    expect result == "step 3: {handed_over("a")}"
  } else if first.1 == :nothing or second.1 == :nothing {
    expect result == "built"
  }
}

fn open(code: Str, condition: Str = "fd < 0") -> Step {
  acquire("fd", code, "close(fd);", fails_if(condition, "fd"))
}

test "a name that's filled by assignment is new, even if the step then fails" {
  again = each(
    open("fd = open(p);"),
    open("fd = open(p);").ignoring(["fd"]),
    open("", "(fd = open(p)) < 0"),
  )

  expect verdict([again, give("fd"), again]) == "built"
}

test "a name that isn't assigned still has its old value if the step fails" {
  again = each(
    open("open_into(&fd);"),
    open("", "open_into(&fd)"),
    open("open_into(&fd);", "(fd = check()) < 0"),
    open("OPEN();", "failed"),
    open("fd = dup(fd);").ignoring(["fd"]),
  )

  expect verdict([again, give("fd"), again]) == "step 3.failure.1: {handed_over("fd")}"
}

test "a failed step only makes its own name new, and doesn't hold it" {
  again = get_or("a", Failure { condition: "!a", steps: [] })
  start = [hold("a"), hold("fd"), give("a"), give("fd"), again]
  expect verdict_as_is(start + [call("use(a);")]) == "built"
  expect verdict_as_is(start + [call("use(fd);")]) == "step 6: {handed_over("fd")}"
  expect verdict_as_is(start + [give("a")]) == "step 6: a is handed over, but may not be held"
}

test "names that only differ in a string's spaces are different resources" {
  (tight, loose) = (`files["a-b"]`, `files["a - b"]`)
  expect verdict_as_is([hold(tight), finish(gives: [loose])]) == "step 2: no step acquires {loose}"
  expect verdict_as_is([hold(tight), hold(loose)]) == "built"
}

fn page() -> Step {
  acquire("page", "page = malloc(4096);", "free(page);", fails_if("!page", "NULL"))
}

const dangling_page = "page is returned but may be released, so list it in `gives` or `if_held`"

// The C for a procedure that has to be built.
fn code_of(steps: List<Step>) -> Text {
  description = Description { header: "f()", result_type: "T", steps }
  cleanup.build(description).emit(cleanup.c, each(cleanup.Style.all))
}

test "a procedure can't release the resource that it returns" {
  value = each("page", " page ", "\n\tpage\n")
  expect verdict_as_is([page(), finish(value)], "T") == "step 2: {dangling_page}"
  expect not code_of([page(), finish(value, gives: ["page"])]).contains("free(page);")
}

test "an early return can't release the resource that it returns" {
  early = each(
    call("", fails_if("cached(page)", "page")),
    acquire("b", "b = get();", "put(b);", fails_if("!b", "page")),
    transfer(["page"], "", fails_if("take(page)", "page")),
    // The failure's `finish` is a step of its own.
    call("", fails_if("cached(page)", "page")).ignoring(["page"]),
  )

  expect verdict_as_is([page(), early, finish("page", gives: ["page"])], "T")
    == "step 2.failure.1: {dangling_page}"
}

test "a returned resource can't be released on even one path" {
  optional = each(branch("big", [page()]), branch("small", [], [page()]))
  expect verdict_as_is([optional, finish("page")], "T") == "step 2: {dangling_page}"
  expect not code_of([optional, finish("page", if_held: ["page"])]).contains("free(page);")
}

test "giving or ignoring another resource doesn't let the returned one be released" {
  last = each(finish("page", gives: ["a"]), finish("page").ignoring(["a"]))
  expect verdict_as_is([page(), hold("a"), last], "T") == "step 3: {dangling_page}"
}

test "a returned name may be any expression, however it's spaced" {
  expect verdict_as_is([hold("dev->regs"), finish("dev -> regs")], "T")
    == "step 2: dev->regs is returned but may be released, so list it in `gives` or `if_held`"
}

test "giving the caller a resource doesn't give its parts" {
  steps = [get("dev"), get("dev->regs"), finish("dev", gives: ["dev"])]
  expect returning_int(steps).emit(cleanup.python, :nested).ends_with("""
        if !dev->regs:
            result = -1
        else:
            result = dev
            put(dev->regs);
            return result
        put(dev);
        return result

    """)
}

test "a name that no path holds can be returned" {
  fd = acquire("fd", "fd = open(p, 0);", "close(fd);", fails_if("fd < 0", "fd"))
  expect not code_of([fd, finish("fd", gives: ["fd"])]).contains("close(fd);")
  expect verdict_as_is([branch("big", [page(), finish("0")]), finish("page")], "T") == "built"
}

test "a `finish` that ignores the name releases it and returns it" {
  last = each(finish("page"), finish("page").using(["page"])).ignoring(["page"])
  code = code_of([page(), last])
  expect code.contains("result = page;") and code.ends_with("free(page);\n    return result;\n}\n")
}

test "a value that's more than a name is returned as it is" {
  value = each("page->size", "(void *)page", "(page)", "pages")
  expect code_of([page(), finish(value)]).contains("free(page);")
}

// Each way to run the steps on just some paths, which then meet the others.
fn on_some_paths(steps: List<Step>) -> Step {
  each(
    branch("x", steps),
    branch("x", [], steps),
    branch("x", [branch("y", [], steps)]),
    branch("x", [], [branch("y", steps)]),
    call("", Failure { condition: "x", steps }),
  )
}

test "a release can't use what either arm of a branch handed over" {
  b = acquire("b", "b = sub(a);", "put(a, b);")
  take_a = transfer(["a"], "take(a);")
  unmet = "releasing b uses a, which may have been handed over"
  expect verdict([get("a"), b, on_some_paths([take_a])]) == "step 4: {unmet}"
}

test "a release can't use what was handed over, whichever arm acquired its resource" {
  b = acquire("b", "", "put(a, b);")
  (first, second) = each(
    ([on_some_paths([b])], [give("a")]),
    ([give("a")], [on_some_paths([b])]),
    ([on_some_paths([give("a")])], [b]),
  )

  expect verdict_as_is([hold("a")] + first + second)
    == "at the end: releasing b uses a, which may have been handed over"
}

test "a release can't use what a transfer took unless it failed" {
  b = acquire("b", "", "put(a, b);")
  take_a = transfer(["a"], "", Failure { condition: "take(a)", steps: [] })
  expect verdict_as_is([hold("a"), b, take_a])
    == "at the end: releasing b uses a, which may have been handed over"
}

fn dev_and_bus() -> List<Step> {
  [acquire("dev", "dev = get();", "put(dev);"), call("bus = dev->bus;")]
}

// This only reaches dev through an alias.
fn map() -> Step {
  acquire("map", "map = bus_map(bus);", "bus_unmap(bus, map);")
}

const lost_dev = "releasing map uses dev, which may have been handed over"

test "`using` on an acquisition covers its release, even if the step is ignoring the name too" {
  marked = each(map(), map().ignoring(["dev"])).using(["dev"])
  rest = [marked, transfer(["dev"], "take(dev);"), finish("0")]
  expect verdict_as_is(dev_and_bus() + rest, "int") == "step 5: {lost_dev}"
}

test "an acquisition can't be `using` what would be released before it" {
  expect verdict_as_is([map().using(["dev"]), hold("dev")])
    == "step 2: releasing map uses dev, which would be released first"
}

test "what an acquisition is `using` can be handed over with it, or to the caller" {
  start = dev_and_bus() + [map().using(["dev"])]
  expect verdict_as_is(start + [transfer(["dev", "map"], "take(dev, map);"), finish("0")], "int")
    == "built"
  expect verdict_as_is(start + [finish("dev", gives: ["dev"])], "T") == "built"
}

test "a blank call declares a use by an acquisition's code alone" {
  take_dev = transfer(["dev"], "take(dev);")
  declared = [call("").using(["dev"]), map()]
  code = code_of(dev_and_bus() + declared + [take_dev, finish("0")])
  expect code.contains("bus = dev->bus;\n    map = bus_map(bus);\n    take(dev);")
  expect verdict_as_is(dev_and_bus() + [take_dev] + declared)
    == "step 4: dev is used after it may have been handed over"
}

test "an acquisition that's `using` its own name doesn't stand in its own way" {
  expect verdict_as_is([hold("a").using(["a"]), on_some_paths([give("a"), hold("a")])]) == "built"
}
