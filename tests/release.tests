// The code that's emitted for a step that releases early, and the ways of releasing that are
// refused.

import cleanup { Failure, Step, acquire, branch, call, fails_if, finish, release, repeat, transfer }
import ./samples { blocked, get, give, handed_over, keeping, python, returning_int, use, verdict }

fn released(name: Str) -> Text { "{name} is used after it may have been released" }
fn release_if_held(name: Str) -> Step { release(name, if_held: true) }

test "the exits after a release don't release it again, and need no flag" {
  steps = [
    get("buf"),
    get("lock"),
    call("", fails_if("peek()", "-2")),
    release("lock"),
    call("", fails_if("slow()", "-3")),
    finish("0"),
  ]

  expect not returning_int(steps).emit(cleanup.c, :nested).contains("has_")
  expect returning_int(steps).emit(cleanup.c, :labeled).ends_with("""
        if (peek()) \{
            result = -2;
            goto release_lock;
        }
        put(lock);
        if (slow()) \{
            result = -3;
            goto release_buf;
        }
        result = 0;
        goto release_buf;
    release_lock:
        put(lock);
    release_buf:
        put(buf);
        return result;
    }

    """)
}

test "each path runs the release that its own acquisition gave" {
  opened = branch("piped", [acquire("f", "", "pclose(f)")], [acquire("f", "", "fclose(f)")])
  expect python([opened, release("f"), call("done()")]).ends_with("""
        if piped:
            has_f = True
        else:
            has_f_2 = True
        if has_f_2:
            fclose(f)
        if has_f:
            pclose(f)
        done()

    """)
}

test "every path has to hold the resource, unless it's only released if held" {
  start = [get("buf"), branch("shared", [get("lock")])]
  expect verdict(start + [release("lock")]) == "step 3: lock is released, but may not be held"
  expect verdict(start + [release_if_held("lock")]) == "built"
  expect verdict([release("lock"), get("lock")]) == "step 1: lock is released, but may not be held"
  expect verdict(start + [release("lok", each(false, true))]) == "step 3: no step acquires lok"
}

test "a resource can't be used after its release, on any path" {
  releasing = each(release("a"), release_if_held("a"), branch("c", [], [release("a")]))
  step = each(
    use("a"),
    release("a"),
    give("a"),
    transfer([], "", if_held: ["a"]),
    branch("a->ready", []),
    acquire("a", "a = dup(a);", "put(a);"),
    release_if_held("a").using(["a"]),
  )

  expect verdict([get("a"), releasing, step]) == "step 3: {released("a")}"
  expect verdict([get("a"), releasing, branch("c", [finish("a")])])
    == "step 3.then.1: {released("a")}"
  expect verdict([get("a"), give("a"), release("a")]) == "step 3: {handed_over("a")}"
}

test "a name can be acquired again after its release" {
  start = [get("a"), release("a")]
  expect verdict(start + [get("a"), use("a"), release("a")]) == "built"
  expect verdict(start + [get("a"), give("a"), use("a")]) == "step 5: {handed_over("a")}"
  expect verdict(start + [acquire("a", "a = get();", "put(a);", fails_if("a < 0", "a"))]) == "built"
  expect verdict(start + [call("a = NULL;").ignoring(["a"])]) == "built"
}

test "a release isn't blamed once the name has been filled again, even by a step that failed" {
  again = acquire("a", "a = get();", "put(a);", Failure { condition: "!a", steps: [] })
  maybe_give = branch("x", [transfer([], "take(a);", if_held: ["a"])])
  expect verdict([get("a"), release("a"), again, maybe_give, use("a")])
    == "step 5: {handed_over("a")}"
}

test "a release if held does nothing where it isn't held" {
  (a, maybe) = (acquire("a", "", "put(a)"), release_if_held("a"))
  expect python([a, release("a"), maybe, maybe]) == "    put(a)\n"
  expect python([a, give("a"), maybe]) == "    take(a);\n"
  expect python([branch("c", [maybe]), use("a"), a, give("a")])
    == "    if c:\n        pass\n    use(a);\n    take(a);\n"
  expect verdict([a, give("a"), maybe, use("a")]) == "step 4: {handed_over("a")}"
}

test "an arm is still written if its only step has nothing to release" {
  (a, maybe, work) = (acquire("a", "", "put(a)"), release_if_held("a"), call("work()"))
  expect python([a, release("a"), branch("c", [maybe], [work])])
    == "    put(a)\n    if c:\n        pass\n    else:\n        work()\n"
  expect python([a, release("a"), branch("c", [work], [maybe])])
    == "    put(a)\n    if c:\n        work()\n    else:\n        pass\n"
}

test "no release can use what has been released, or handed over" {
  start = [get("dev"), acquire("map", "", "unmap(dev);")]
  unmet = "releasing map uses dev, which may have been"
  expect verdict(start + [release("dev")]) == "step 3: {blocked("dev", "map")}"
  expect verdict([get("dev"), release("dev"), start[1], release("map", each(false, true))])
    == "step 4: {unmet} released"
  expect verdict(start + [give("dev"), release("map")]) == "step 4: {unmet} handed over"
  expect verdict([get("dev"), release("dev"), start[1]]) == "step 4: {unmet} released"
  expect verdict(start + [release("map"), release("dev")]) == "built"
  expect verdict([get("dev"), release("dev"), start[1], give("map")]) == "built"
}

test "a release if held doesn't spoil a release that only names it where it isn't held" {
  (pool, buf) = (get("pool"), acquire("buf", "", "put(pool, buf);"))
  maybe = release_if_held("pool")
  apart = each(branch("c", [pool], [buf]), branch("c", [buf], [pool]))
  expect verdict([apart, maybe]) == "built"
  together = each(branch("c", [pool, buf], [buf]), branch("c", [buf], [pool, buf]))
  expect verdict([together, maybe]) == "step 2: {blocked("pool", "buf")}"
}

test "a round can only release an older resource on its way to a finish" {
  step = release("dev", each(false, true))
  refusal = "dev is from before the loop, so a round that releases it has to finish"
  expect verdict([get("dev"), repeat("i", "i < n", [step])]) == "step 2.loop.1: {refusal}"
  expect verdict([get("dev"), repeat("i", "c", [step, get("dev")])]) == "step 2.loop.1: {refusal}"
  expect verdict([get("dev"), repeat("i", "c", [repeat("j", "c", [step])])])
    == "step 2.loop.1.loop.1: {refusal}"
  expect verdict([get("dev"), repeat("i", "c", [branch("d", [step, finish("1")])]), use("dev")])
    == "built"
}

test "a round's own resource can be released early, and a kept one can't" {
  round = [get("tmp"), release("tmp"), get("clk[i]")]
  kept = "clk[i] is kept, so it can only be released after its loop"
  step = release("clk[i]", each(false, true))
  expect verdict([get("dev"), repeat("i", "i < n", round, ["clk[i]"])]) == "built"
  expect verdict([get("dev"), repeat("i", "i < n", round + [step], ["clk[i]"])])
    == "step 2.loop.4: {kept}"
  expect verdict([repeat("i", "c", round + [branch("d", [step, finish("1")])], ["clk[i]"])])
    == "step 1.loop.4.then.1: {kept}"
  expect verdict([repeat("i", "c", [use("tmp")] + round, ["clk[i]"])])
    == "step 1.loop.1: {released("tmp")}"
}

test "after its loop, releasing a kept name unwinds it, and frees the index" {
  expect python([keeping(["m[i]"]), release("m[i]"), call("start()")]) == """
        i = 0
        while i < n:
            m[i] = get();
            if !m[i]:
                result = -1
                while i > 0:
                    i -= 1
                    put(m[i]);
                return result
            i += 1
        while i > 0:
            i -= 1
            put(m[i]);
        start()

    """

  expect verdict([keeping(["m[i]"]), release("m[i]"), keeping(["m[i]"])]) == "built"
  expect verdict([keeping(["m[i]"]), release("m[i]"), use("m[i]")]) == "step 3: {released("m[i]")}"
}

test "a kept name is unwound by itself if another path has kept something under its index" {
  either = branch("x", [keeping(["p[i]"])], [keeping(["q[i]"])])
  expect python([either, release_if_held("p[i]"), call("work()")]).contains("""
        if has_p_i:
            while i > 0:
                i -= 1
                put(p[i]);
    """)

  expect verdict([either, release_if_held("p[i]"), repeat("i", "c", [])])
    == "step 3: another loop may still need the index i"
}
