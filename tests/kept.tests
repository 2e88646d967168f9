// What a loop can keep, and what a kept name stands for inside the loop and after it.

import cleanup { Step, acquire, branch, call, fails_if, finish, repeat }
import ./samples { get, give, handed_over, keeping, use, verdict }

test "after the loop, a kept name is held like any other" {
  both = keeping(["a[i]", "b[i]"])
  expect verdict([both, give("a[i]"), use("b[i]"), get("a[i]")]) == "built"
  expect verdict([both, give("a[i]"), use("a[i]")]) == "step 3: {handed_over("a[i]")}"
  expect verdict([both, get("a[i]")]) == "step 2: a[i] is acquired while it may still be held"
  expect verdict([get("a"), keeping(["a"])])
    == "step 2.loop.1: a is acquired while it may still be held"
  expect verdict([repeat("i", "c", [get("a[i]"), finish("1")], ["a[i]"]), give("a[i]")]) == "built"
}

test "inside the loop, a kept name is only that round's resource" {
  open = acquire("fds[i]", "fds[i] = open(i);", "close(fds[i]);", fails_if("fds[i] < 0", "fds[i]"))
  map = acquire("maps[i]", "maps[i] = map(fds[i]);", "unmap(fds[i], maps[i]);")
  both = repeat("i", "c", [open, map], ["fds[i]", "maps[i]"])
  expect verdict([both]) == "built"
  expect verdict([both, give("fds[i]")])
    == "step 3: releasing maps[i] uses fds[i], which may have been handed over"
  leaving = branch("c", [get("maps[i]"), open, finish("1")])
  expect verdict([repeat("i", "c", [leaving, open, map], ["fds[i]", "maps[i]"])]) == "built"
  expect verdict([both, give("fds[i]"), acquire("fds[i]", "", "close_all();")])
    == "step 3: releasing maps[i] uses fds[i], which would be released first"
  expect verdict([repeat("i", "c", [map, open], ["fds[i]", "maps[i]"])])
    == "step 1.loop.2: releasing maps[i] uses fds[i], which would be released first"
}

test "an exit can't hand over what the releases of earlier rounds use" {
  leaving = branch("c", [give("dev"), finish("1")])
  clock = acquire("clk[i]", "clk[i] = get();", "put(dev, clk[i]);")
  expect verdict([get("dev"), repeat("i", "c", [leaving, clock], ["clk[i]"])])
    == "step 2.loop.1.then.2: releasing clk[i] uses dev, which may have been handed over"
}

test "every round has to end with the same kept resources, and with none of its own under them" {
  (a, b) = (get("a[i]"), get("b[i]"))
  differently = "a[i] is kept, but paths disagree about its order or its release"
  under = "t may still be held at a round's end, and is older than b[i], which is kept"
  (round, reason): (List<Step>, Text) = each(
    ([a, branch("c", [b])], "b[i] is kept, but a round may end without it"),
    ([branch("c", [a, b], [b, a])], differently),
    ([branch("c", [a], [acquire("a[i]", "", "drop(a[i]);")]), b], differently),
    ([a, get("t"), b], under),
    ([a, branch("c", [b, get("t")], [get("t"), b])], under),
    ([a, repeat("j", "c", [acquire("t", "", "put(t);")], ["t"]), b], under),
  )

  expect verdict([repeat("i", "c", round, ["b[i]", "a[i]"])]) == "step 1: {reason}"
  expect verdict([repeat("i", "c", round + [finish("1")], ["b[i]", "a[i]"])]) == "built"
}

test "a kept name has to be acquired by the loop itself" {
  expect verdict([repeat("i", "c", [], ["a"])]) == "step 1: no step acquires a"
  expect verdict([get("a"), repeat("i", "c", [], ["a"])])
    == "step 2: a is kept, but the loop doesn't acquire it"

  inner = repeat("j", "c", [branch("c", [], [get("a")]), finish("1")], each([], ["a"]))
  expect verdict([repeat("i", "c", [inner, get("a")], ["a"])])
    == "step 1.loop.1.loop.1.otherwise.1: a is kept by an outer loop, so this one can't acquire it"
}

test "a kept name can't be handed over inside its loop, even on the way out" {
  (step, place): (Step, Text) = each(
    (give("a"), "2"),
    (branch("c", [finish("0", ["a"])]), "2.then.1"),
    (branch("c", [finish("0", if_held: ["a"])]), "2.then.1"),
    (repeat("j", "c", [give("a"), finish("1")]), "2.loop.1"),
  )

  expect verdict([repeat("i", "c", [get("a"), step], ["a"])])
    == "step 1.loop.{place}: a is kept, so it can only be handed over after its loop"
}

test "what an inner loop keeps is the outer round's own" {
  inner = repeat("j", "c", [get("cell[j]")], ["cell[j]"])
  expect verdict([repeat("i", "c", [inner, give("cell[j]")])]) == "built"
  expect verdict([repeat("i", "c", [inner]), use("cell[j]")]) == "step 2: {handed_over("cell[j]")}"
}

test "a kept resource's release can't use one of the round's own" {
  kept = each(acquire("a", "", "put(t, a);"), acquire("a", "", "put(a);").using(["t"]))
  own = each(get("t"), repeat("j", "c", [get("t")], ["t"]))
  (round, place): (List<Step>, Int) = each(([own, kept, give("t")], 2), ([kept, own], 1))
  expect verdict([repeat("i", "c", round, ["a"])])
    == "step 1.loop.{place}: a is kept, but releasing it uses t, which only lasts for a round"
}

test "the refusal of a loop names the step, and the resource or the index" {
  cells = repeat("j", "j < 2", [get("cell[j]")], ["cell[j]"])
  (label, clock, take_label) = (get("label"), get("clk[i]"), give("label"))
  labeled_clock =
    acquire("clk[i]", "clk[i] = get();", "put(label, clk[i]);", fails_if("!clk[i]", "-1"))
  (steps, refusal): (List<Step>, Text) = each(
    (
      [
        repeat(
          "i",
          "i < n",
          [branch("big(i)", [get("tmp")]), call("", fails_if("bad(i)", "-2"))],
          ["tmp"],
        ),
      ],
      "step 1: tmp is kept, but a round may end without it",
    ),
    ([keeping(["a[i]"]), keeping(["b[i]"])], "step 2: another loop may still need the index i"),
    (
      [repeat("i", "i < n", [get("row[i]"), cells], ["row[i]", "cell[j]"])],
      "step 1.loop.2.loop.1: cell[j] is kept by an outer loop, so this one can't acquire it",
    ),
    (
      [get("dev"), repeat("i", "i < n", [label, clock], ["clk[i]"])],
      "step 2: label may still be held at a round's end, and is older than clk[i], which is kept",
    ),
    (
      [get("dev"), repeat("i", "i < n", [label, labeled_clock, take_label], ["clk[i]"])],
      "step 2.loop.2: clk[i] is kept, but releasing it uses label, which only lasts for a round",
    ),
    (
      [get("dev"), repeat("i", "i < n", [label, clock, take_label, give("dev")], ["clk[i]"])],
      "step 2.loop.4: dev is from before the loop, so a round that hands it over has to finish",
    ),
  )

  expect verdict(steps) == refusal
  expect verdict([get("dev"), repeat("i", "i < n", [label, clock, take_label], ["clk[i]"])])
    == "built"
}
