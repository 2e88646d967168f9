// A loop can't keep one variable, which each round would overwrite.

import cleanup { Failure, Step, acquire, branch, call, fails_if, finish, repeat, transfer }
import ./samples { get, give, keeping, verdict }

fn one_variable(name: Str) -> Text {
  "{name} is kept, but each round would overwrite it, so its name needs the loop's index"
}

test "a loop can't keep a name that doesn't mention its index, if it's filled by assignment" {
  name = each("p", "dev->p", "q[0]", "q[j]", "q[ii]", "s.i", `q["i"]`)
  expect verdict([keeping([name])]) == "step 1.loop.1: {one_variable(name)}"
}

test "an assignment overwrites the one variable, whatever else the step does with it" {
  step = each(
    acquire("p", "p = get();", "put(p);"),
    acquire("p", "p = get(); init(p);", "put(p);"),
    acquire("p", "p = grow(p);", "put(p);"),
    acquire("p", "", "put(p);", fails_if("!(p = get())", "-1")),
    acquire("p", "log(p);", "put(p);", fails_if("!(p = get())", "-1")),
    get("p").ignoring(["p"]),
  )

  expect verdict([repeat("i", "c", [step], ["p"])]) == "step 1.loop.1: {one_variable("p")}"
}

test "the refusal about one variable names the step that assigns to it" {
  by_address = acquire("p", "get(&p);", "put(p);")
  retry = Failure { condition: "failed", steps: [get("p"), finish("1")] }
  (round, place): (List<Step>, Text) = each(
    ([branch("c", [get("p")], [by_address])], "1.then.1"),
    ([branch("c", [by_address], [get("p")])], "1.otherwise.1"),
    ([acquire("p", "get(&p);", "put(p);", retry)], "1.failure.1"),
    ([acquire("p", "p = get();", "put(p);", retry)], "1"),
    ([call("", retry), by_address], "1.failure.1"),
    ([transfer([], "", retry), by_address], "1.failure.1"),
    ([repeat("j", "c", []), get("p")], "2"),
  )

  expect verdict([repeat("i", "c", round, ["p"])]) == "step 1.loop.{place}: {one_variable("p")}"
}

test "a kept name has to mention the index of its own loop" {
  expect verdict([repeat("i", "c", [repeat("j", "c", [get("q[i]")], ["q[i]"])])])
    == "step 1.loop.1.loop.1: {one_variable("q[i]")}"
  expect verdict([repeat("j", "c", [keeping(["q[i]"])])]) == "built"
  expect verdict([repeat("s.i", "c", [get("q[s . i + 1]")], ["q[s.i+1]"])]) == "built"
}

test "the index is looked for in the name as its loop lists it, with that spacing" {
  expect verdict([repeat("i", "c", [get("s. i")], ["s.i"])])
    == "step 1.loop.1: {one_variable("s. i")}"
  expect verdict([repeat("i", "c", [get("s.i")], ["s. i"])]) == "built"
}

test "other kept names need no index" {
  (name, step): (Text, Step) = each(
    ("ref", acquire("ref", "hold(dev);", "drop(dev);")),
    ("node", acquire("node", "node = push(s);", "pop(s);")),
    ("lock", acquire("lock", "take(lock);", "drop(lock);")),
    ("p", acquire("p", "get(&p);", "put(p);")),
    ("p", acquire("p", "p->refs = more(p);", "put(p);")),
  )

  expect verdict([repeat("i", "i < n", [step, get("own")], [name])]) == "built"
  expect verdict([get(name), give(name), repeat("i", "i < n", [step.ignoring([name])], [name])])
    == "built"
}
