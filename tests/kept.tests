// The code that's emitted for what a loop keeps, and the ways of keeping that are refused.

import cleanup {
  Failure, Step, Style, acquire, branch, call, fails_if, finish, release, repeat, transfer,
}
import ./samples { get, give, keeping, python, returning_int, handed_over, use, verdict }

test "the exits in a loop and after it share one unwinding" {
  steps = [keeping(["a[i]", "b[i]"]), finish("i")]
  expect returning_int(steps).emit(cleanup.c, :labeled) == """
    int f(void)
    \{
        int result;

        i = 0;
        while (i < n) \{
            a[i] = get();
            if (!a[i]) \{
                result = -1;
                goto release_b_i;
            }
            b[i] = get();
            if (!b[i]) \{
                result = -1;
                goto release_a_i;
            }
            i += 1;
        }
        result = i;
        goto release_b_i;
    release_a_i:
        put(a[i]);
    release_b_i:
        while (i > 0) \{
            i -= 1;
            put(b[i]);
            put(a[i]);
        }
        return result;
    }

    """
}

// Returns what follows the last exit's value.
fn last_cleanup(steps: List<Step>) -> Text { python(steps).cut_text("result = 0\n").1 else "" }

test "a loop that may not have run is only unwound if something that it kept is held" {
  expect last_cleanup([branch("c", [keeping(["a[i]"])])]).starts_with("""
        if has_a_i:
            while i > 0:
                i -= 1
                put(a[i]);
    """)

  expect last_cleanup([branch("c", [keeping(["a[i]", "b[i]"])])]).starts_with("""
        if has_b_i or has_a_i:
            while i > 0:
                i -= 1
                if has_b_i:
                    put(b[i]);
                if has_a_i:
                    put(a[i]);
    """)
}

test "an unwinding's guard has the flag of each name that it may release" {
  handovers = [
    branch("x", [give("p[i]")]),
    branch("y", [give("q[i]")]),
    branch("z", [give("r[i]")]),
  ]
  expect last_cleanup([keeping(["p[i]", "q[i]", "r[i]"])] + handovers).starts_with("""
        if has_r_i or has_q_i or has_p_i:
            while i > 0:
                i -= 1
                if has_r_i:
                    put(r[i]);
                if has_q_i:
                    put(q[i]);
                if has_p_i:
                    put(p[i]);
        return result
    """)
}

test "only the kept name that branches disagree about gets a flag" {
  both = keeping(["a[i]", "b[i]"])
  steps: List<Step> =
    each([both, branch("c", [give("a[i]")])], [branch("c", [both], [keeping(["b[i]"])])])
  expect last_cleanup(steps).starts_with("""
        while i > 0:
            i -= 1
            put(b[i]);
            if has_a_i:
                put(a[i]);
    """)
}

test "a kept resource needs no flag if paths only disagree about the round's own" {
  (first, second) = ([get("t"), get("u"), get("a[i]")], [get("a[i]"), get("t"), get("u")])
  either = each(branch("c", first, second), branch("c", second, first))
  steps = [repeat("i", "c", [either, give("t"), give("u")], ["a[i]"]), finish("0")]
  expect not returning_int(steps).emit(cleanup.c, each(Style.all)).contains("has_")
}

test "after the loop, a kept name is held like any other" {
  both = keeping(["a[i]", "b[i]"])
  expect verdict([both, give("a[i]"), use("b[i]"), get("a[i]")]) == "built"
  expect verdict([both, give("a[i]"), use("a[i]")]) == "step 3: {handed_over("a[i]")}"
  expect verdict([both, get("a[i]")]) == "step 2: a[i] is acquired while it may still be held"
  expect verdict([get("a"), keeping(["a"])])
    == "step 2.loop.1: a is acquired while it may still be held"
  expect verdict([repeat("i", "c", [get("a[i]"), finish("1")], ["a[i]"]), give("a[i]")]) == "built"
}

test "inside the loop, a kept name is only that round's resource" {
  open = acquire("fds[i]", "fds[i] = open(i);", "close(fds[i]);", fails_if("fds[i] < 0", "fds[i]"))
  map = acquire("maps[i]", "maps[i] = map(fds[i]);", "unmap(fds[i], maps[i]);")
  both = repeat("i", "c", [open, map], ["fds[i]", "maps[i]"])
  expect verdict([both]) == "built"
  expect verdict([both, give("fds[i]")])
    == "step 3: releasing maps[i] uses fds[i], which may have been handed over"
  leaving = branch("c", [get("maps[i]"), open, finish("1")])
  expect verdict([repeat("i", "c", [leaving, open, map], ["fds[i]", "maps[i]"])]) == "built"
  expect verdict([both, give("fds[i]"), acquire("fds[i]", "", "close_all();")])
    == "step 3: releasing maps[i] uses fds[i], which would be released first"
  expect verdict([repeat("i", "c", [map, open], ["fds[i]", "maps[i]"])])
    == "step 1.loop.2: releasing maps[i] uses fds[i], which would be released first"
}

test "an exit can't hand over what the releases of earlier rounds use" {
  leaving = branch("c", [give("dev"), finish("1")])
  clock = acquire("clk[i]", "clk[i] = get();", "put(dev, clk[i]);")
  expect verdict([get("dev"), repeat("i", "c", [leaving, clock], ["clk[i]"])])
    == "step 2.loop.1.then.2: releasing clk[i] uses dev, which may have been handed over"
}

test "every round has to end with the same kept resources, and with none of its own under them" {
  (a, b) = (get("a[i]"), get("b[i]"))
  differently = "a[i] is kept, but paths disagree about its order or its release"
  under = "t may still be held at a round's end, and is older than b[i], which is kept"
  (round, reason): (List<Step>, Text) = each(
    ([a, branch("c", [b])], "b[i] is kept, but a round may end without it"),
    ([branch("c", [a, b], [b, a])], differently),
    ([branch("c", [a], [acquire("a[i]", "", "drop(a[i]);")]), b], differently),
    ([a, get("t"), b], under),
    ([a, branch("c", [b, get("t")], [get("t"), b])], under),
    ([a, repeat("j", "c", [acquire("t", "", "put(t);")], ["t"]), b], under),
  )

  expect verdict([repeat("i", "c", round, ["b[i]", "a[i]"])]) == "step 1: {reason}"
  expect verdict([repeat("i", "c", round + [finish("1")], ["b[i]", "a[i]"])]) == "built"
}

test "an index can't be used again while what its loop kept may be held" {
  (first, second) = (keeping(["a[i]"]), keeping(["b[i]"]))
  in_use = "another loop may still need the index i"
  expect verdict([each(first, branch("c", [first])), second]) == "step 2: {in_use}"
  expect verdict([first, branch("c", [give("a[i]")]), repeat("i", "c", [])]) == "step 3: {in_use}"
  expect verdict([first, give("a[i]"), second]) == "built"
  expect verdict([branch("c", [first], [second])]) == "built"
  expect verdict([repeat("j", "c", [first]), second]) == "built"
}

test "a kept name has to be acquired by the loop itself" {
  expect verdict([repeat("i", "c", [], ["a"])]) == "step 1: no step acquires a"
  expect verdict([get("a"), repeat("i", "c", [], ["a"])])
    == "step 2: a is kept, but the loop doesn't acquire it"

  inner = repeat("j", "c", [branch("c", [], [get("a")]), finish("1")], each([], ["a"]))
  expect verdict([repeat("i", "c", [inner, get("a")], ["a"])])
    == "step 1.loop.1.loop.1.otherwise.1: a is kept by an outer loop, so this one can't acquire it"
}

test "a kept name can't be handed over inside its loop, even on the way out" {
  (step, place): (Step, Text) = each(
    (give("a"), "2"),
    (branch("c", [finish("0", ["a"])]), "2.then.1"),
    (branch("c", [finish("0", if_held: ["a"])]), "2.then.1"),
    (repeat("j", "c", [give("a"), finish("1")]), "2.loop.1"),
  )

  expect verdict([repeat("i", "c", [get("a"), step], ["a"])])
    == "step 1.loop.{place}: a is kept, so it can only be handed over after its loop"
}

test "what an inner loop keeps is the outer round's own" {
  inner = repeat("j", "c", [get("cell[j]")], ["cell[j]"])
  expect verdict([repeat("i", "c", [inner, give("cell[j]")])]) == "built"
  expect verdict([repeat("i", "c", [inner]), use("cell[j]")]) == "step 2: {handed_over("cell[j]")}"
}

test "a kept resource's release can't use one of the round's own" {
  kept = each(acquire("a", "", "put(t, a);"), acquire("a", "", "put(a);").using(["t"]))
  own = each(get("t"), repeat("j", "c", [get("t")], ["t"]))
  (round, place): (List<Step>, Int) = each(([own, kept, give("t")], 2), ([kept, own], 1))
  expect verdict([repeat("i", "c", round, ["a"])])
    == "step 1.loop.{place}: a is kept, but releasing it uses t, which only lasts for a round"
}

test "a name that's listed twice is kept once" {
  twice = repeat("i", "i < n", [get("a[i]")], ["a[i]", "a [ i ]"])
  expect last_cleanup([twice]) == last_cleanup([keeping(["a[i]"])])
}

// test/cases.stet runs the ones that are built.
test "the owner's examples are refused, and name the step and the resource or index" {
  cells = repeat("j", "j < 2", [get("cell[j]")], ["cell[j]"])
  (label, clock, take_label) = (get("label"), get("clk[i]"), give("label"))
  labeled_clock =
    acquire("clk[i]", "clk[i] = get();", "put(label, clk[i]);", fails_if("!clk[i]", "-1"))
  (steps, refusal): (List<Step>, Text) = each(
    (
      [
        repeat(
          "i",
          "i < n",
          [branch("big(i)", [get("tmp")]), call("", fails_if("bad(i)", "-2"))],
          ["tmp"],
        ),
      ],
      "step 1: tmp is kept, but a round may end without it",
    ),
    ([keeping(["a[i]"]), keeping(["b[i]"])], "step 2: another loop may still need the index i"),
    (
      [repeat("i", "i < n", [get("row[i]"), cells], ["row[i]", "cell[j]"])],
      "step 1.loop.2.loop.1: cell[j] is kept by an outer loop, so this one can't acquire it",
    ),
    (
      [get("dev"), repeat("i", "i < n", [label, clock], ["clk[i]"])],
      "step 2: label may still be held at a round's end, and is older than clk[i], which is kept",
    ),
    (
      [get("dev"), repeat("i", "i < n", [label, labeled_clock, take_label], ["clk[i]"])],
      "step 2.loop.2: clk[i] is kept, but releasing it uses label, which only lasts for a round",
    ),
    (
      [get("dev"), repeat("i", "i < n", [label, clock, take_label, give("dev")], ["clk[i]"])],
      "step 2.loop.4: dev is from before the loop, so a round that hands it over has to finish",
    ),
  )

  expect verdict(steps) == refusal
  expect verdict([get("dev"), repeat("i", "i < n", [label, clock, take_label], ["clk[i]"])])
    == "built"
}

// The random procedures are too small to have this.
test "a round's releases stay together, even if another path has a release between them" {
  apart = branch("d", [get("x"), keeping(["c[i]"])], [keeping(["a[i]", "b[i]"]), get("x")])
  expect last_cleanup([branch("e", [apart], [keeping(["a[i]", "b[i]", "c[i]"])])]) == """
        if has_c_i:
            while i > 0:
                i -= 1
                put(c[i]);
                if has_b_i:
                    put(b[i]);
                if has_a_i:
                    put(a[i]);
        if has_x:
            put(x);
        if has_b_i or has_a_i:
            while i > 0:
                i -= 1
                if has_b_i:
                    put(b[i]);
                if has_a_i:
                    put(a[i]);
        return result

    """
}

fn one_variable(name: Str) -> Text {
  "{name} is kept, but each round would overwrite it, so its name needs the loop's index"
}

test "a loop can't keep a name that doesn't mention its index, if it's filled by assignment" {
  name = each("p", "dev->p", "q[0]", "q[j]", "q[ii]", "s.i", `q["i"]`)
  expect verdict([keeping([name])]) == "step 1.loop.1: {one_variable(name)}"
}

test "any assignment in the step overwrites the one variable" {
  step = each(
    acquire("p", "p = get();", "put(p);"),
    acquire("p", "p = get(); init(p);", "put(p);"),
    acquire("p", "p = grow(p);", "put(p);"),
    acquire("p", "", "put(p);", fails_if("!(p = get())", "-1")),
    acquire("p", "log(p);", "put(p);", fails_if("!(p = get())", "-1")),
    get("p").ignoring(["p"]),
  )

  expect verdict([repeat("i", "c", [step], ["p"])]) == "step 1.loop.1: {one_variable("p")}"
}

test "the refusal about one variable names the step that assigns to it" {
  by_address = acquire("p", "get(&p);", "put(p);")
  retry = Failure { condition: "failed", steps: [get("p"), finish("1")] }
  (round, place): (List<Step>, Text) = each(
    ([branch("c", [get("p")], [by_address])], "1.then.1"),
    ([branch("c", [by_address], [get("p")])], "1.otherwise.1"),
    ([acquire("p", "get(&p);", "put(p);", retry)], "1.failure.1"),
    ([acquire("p", "p = get();", "put(p);", retry)], "1"),
    ([call("", retry), by_address], "1.failure.1"),
    ([transfer([], "", retry), by_address], "1.failure.1"),
    ([repeat("j", "c", []), get("p")], "2"),
  )

  expect verdict([repeat("i", "c", round, ["p"])]) == "step 1.loop.{place}: {one_variable("p")}"
}

test "a kept name has to mention the index of its own loop" {
  expect verdict([repeat("i", "c", [repeat("j", "c", [get("q[i]")], ["q[i]"])])])
    == "step 1.loop.1.loop.1: {one_variable("q[i]")}"
  expect verdict([repeat("j", "c", [keeping(["q[i]"])])]) == "built"
  expect verdict([repeat("s.i", "c", [get("q[s . i + 1]")], ["q[s.i+1]"])]) == "built"
}

test "that goes by the name as its loop lists it, since a space after a dot makes a mention" {
  expect verdict([repeat("i", "c", [get("s. i")], ["s.i"])])
    == "step 1.loop.1: {one_variable("s. i")}"
  expect verdict([repeat("i", "c", [get("s.i")], ["s. i"])]) == "built"
}

test "other kept names need no index" {
  (name, step): (Text, Step) = each(
    ("ref", acquire("ref", "hold(dev);", "drop(dev);")),
    ("node", acquire("node", "node = push(s);", "pop(s);")),
    ("lock", acquire("lock", "take(lock);", "drop(lock);")),
    ("p", acquire("p", "get(&p);", "put(p);")),
    ("p", acquire("p", "p->refs = more(p);", "put(p);")),
  )

  expect verdict([repeat("i", "i < n", [step, get("own")], [name])]) == "built"
  expect verdict([get(name), give(name), repeat("i", "i < n", [step.ignoring([name])], [name])])
    == "built"
}

fn pushing(name: Str) -> Step {
  repeat("i", "i < n", [acquire(name, "{name} = push(s);", "pop(s);")], [name])
}

test "a loop that keeps a name doesn't make it usable again, since it may run no rounds" {
  (parting, how): (Step, Text) = each(
    (release("node"), "released"),
    (give("node"), "handed over"),
    (branch("c", [release("node")], [release("node")]), "released"),
  )

  step = each(
    use("node"),
    give("node"),
    branch("node->ready", []),
    release("node").using(["node"]),
    repeat("j", "more(node)", []),
  )

  expect verdict([get("node"), parting, pushing("node"), step])
    == "step 4: node is used after it may have been {how}"
}

test "one path that parts with the name before the loop is enough, and so is a round's end" {
  expect verdict([branch("c", [get("node"), give("node")]), pushing("node"), use("node")])
    == "step 3: {handed_over("node")}"
  expect verdict([repeat("j", "c", [pushing("node"), use("node")])])
    == "step 1.loop.2: {handed_over("node")}"
  expect verdict([pushing("node"), use("node")]) == "built"
}

test "a later release can't use such a name, but one of the same round can" {
  start: List<Step> = [get("node"), give("node")]
  link = acquire("link", "", "unlink(node);")
  expect verdict(start + [pushing("node"), link])
    == "step 5: releasing link uses node, which may have been handed over"
  node = acquire("node", "get(&node);", "put(node);")
  expect verdict(start + [repeat("i", "c", [node, link], ["node", "link"])]) == "built"
}

test "its rounds can still be handed over or released, but only once" {
  start = [get("node"), each(release("node"), give("node")), pushing("node")]
  (parting, how): (Step, Text) = each(
    (release("node", each(false, true)), "released"),
    (transfer(["node"], "take(s);"), "handed over"),
    (transfer([], "take(s);", if_held: ["node"]), "handed over"),
  )

  expect verdict(start[..] + [parting, get("node"), use("node")]) == "built"
  expect verdict(start[..] + [branch("c", [finish("1", ["node"])])]) == "built"
  expect verdict(start[..] + [parting, transfer([], "", if_held: ["node"])])
    == "step 5: node is used after it may have been {how}"
}

test "a kept name that mentions its loop's index can be used after the loop" {
  expect verdict([pushing("m[i]"), release("m[i]"), pushing("m[i]"), use("m[i]")]) == "built"
  expect verdict([get("m[j]"), release("m[j]"), pushing("m[j]"), use("m[j]")])
    == "step 4: m[j] is used after it may have been released"
}

test "mentioning another loop's index doesn't make it usable" {
  steps = [repeat("j", "j < n", []), get("p[j]"), release("p[j]"), pushing("p[j]"), use("p[j]")]
  expect verdict(steps) == "step 5: p[j] is used after it may have been released"
}
