// What a release uses has to be there when it runs.

import cleanup { Failure, Step, acquire, branch, call, fails_if, finish, transfer }
import ./samples { code_of, get, give, hold, verdict, verdict_as_is }

test "a release can't use what was handed over" {
  lock = acquire("lock", "take(a);", "drop(a);")
  unmet = "releasing lock uses a, which may have been handed over"
  expect verdict_as_is([hold("a"), lock, give("a")]) == "at the end: {unmet}"
  expect verdict_as_is([hold("a"), give("a"), acquire("lock", "", "drop(a);")])
    == "at the end: {unmet}"
  expect verdict_as_is([hold("a"), lock, give("a"), call("", fails_if("c")), give("lock")])
    == "step 4.failure.1: {unmet}"

  expect verdict_as_is([hold("a"), lock, give("a"), give("lock")]) == "built"
  expect verdict_as_is([hold("a"), lock, finish(gives: ["a"])]) == "built"
  expect verdict_as_is([hold("a"), branch("c", [lock], [give("a")])]) == "built"
}

test "a release can't use what would be released before it" {
  expect verdict_as_is([acquire("lock", "take();", "drop(a);"), hold("a")])
    == "step 2: releasing lock uses a, which would be released first"
}

test "a release declares an alias by naming the resource in a comment" {
  lock = acquire("lock", "take(alias);", "drop(alias); /* a */")
  expect verdict_as_is([hold("a"), lock, give("a")])
    == "at the end: releasing lock uses a, which may have been handed over"
}

// Each way to run the steps on just some paths, which then meet the others.
fn on_some_paths(steps: List<Step>) -> Step {
  each(
    branch("x", steps),
    branch("x", [], steps),
    branch("x", [branch("y", [], steps)]),
    branch("x", [], [branch("y", steps)]),
    call("", Failure { condition: "x", steps }),
  )
}

test "a release can't use what either arm of a branch handed over" {
  b = acquire("b", "b = sub(a);", "put(a, b);")
  unmet = "releasing b uses a, which may have been handed over"
  expect verdict([get("a"), b, on_some_paths([give("a")])]) == "step 4: {unmet}"
}

test "a release can't use what was handed over, whichever arm acquired its resource" {
  b = acquire("b", "", "put(a, b);")
  (first, second) = each(
    ([on_some_paths([b])], [give("a")]),
    ([give("a")], [on_some_paths([b])]),
    ([on_some_paths([give("a")])], [b]),
  )

  expect verdict_as_is([hold("a")] + first + second)
    == "at the end: releasing b uses a, which may have been handed over"
}

test "a release can't use what a transfer took unless it failed" {
  b = acquire("b", "", "put(a, b);")
  take_a = transfer(["a"], "", Failure { condition: "take(a)", steps: [] })
  expect verdict_as_is([hold("a"), b, take_a])
    == "at the end: releasing b uses a, which may have been handed over"
}

fn dev_and_bus() -> List<Step> {
  [acquire("dev", "dev = get();", "put(dev);"), call("bus = dev->bus;")]
}

// This only reaches dev through an alias.
fn map() -> Step {
  acquire("map", "map = bus_map(bus);", "bus_unmap(bus, map);")
}

test "`using` on an acquisition covers its release, even if the step is ignoring the name too" {
  marked = each(map(), map().ignoring(["dev"])).using(["dev"])
  expect verdict(dev_and_bus() + [marked, give("dev")])
    == "step 5: releasing map uses dev, which may have been handed over"
}

test "an acquisition can't be `using` what would be released before it" {
  expect verdict_as_is([map().using(["dev"]), hold("dev")])
    == "step 2: releasing map uses dev, which would be released first"
}

test "what an acquisition is `using` can be handed over with it, or to the caller" {
  start = dev_and_bus() + [map().using(["dev"])]
  expect verdict(start + [transfer(["dev", "map"], "take(dev, map);")]) == "built"
  expect verdict_as_is(start + [finish("dev", gives: ["dev"])], "T") == "built"
}

test "a blank call declares a use by an acquisition's code alone" {
  take_dev = transfer(["dev"], "take(dev);")
  declared = [call("").using(["dev"]), map()]
  code = code_of(dev_and_bus() + declared + [take_dev, finish("0")])
  expect code.contains("bus = dev->bus;\n    map = bus_map(bus);\n    take(dev);")
  expect verdict_as_is(dev_and_bus() + [take_dev] + declared)
    == "step 4: dev is used after it may have been handed over"
}

test "an acquisition that's `using` its own name doesn't stand in its own way" {
  expect verdict_as_is([hold("a").using(["a"]), on_some_paths([give("a"), hold("a")])]) == "built"
}
