// The code that's emitted for loops, and the loops that are refused.

import cleanup {
  Description, Step, Style, Syntax, acquire, branch, call, fails_if, finish, repeat, transfer,
}
import ./samples { get, give, returning_int, handed_over, use, verdict }

test "a round releases its own resources before the index goes up" {
  steps = [get("list"), repeat("i", "i < n", [get("item"), use("item")]), finish("0")]
  expect returning_int(steps).emit(cleanup.c, :labeled) == """
    int f(void)
    \{
        int result;

        list = get();
        if (!list) \{
            return -1;
        }
        i = 0;
        while (i < n) \{
            item = get();
            if (!item) \{
                result = -1;
                goto release_list;
            }
            use(item);
            put(item);
            i += 1;
        }
        result = 0;
    release_list:
        put(list);
        return result;
    }

    """
}

test "a round's flag isn't left over from the round before" {
  steps = [repeat(" i", "i < n", [branch("big(i)", [acquire("tmp", "tmp = get()", "put(tmp)")])])]
  expect cleanup.build(Description { header: "def f()", steps }).emit(cleanup.python, :nested)
    == """
      def f():
          has_tmp = False

          i = 0
          while i < n:
              if big(i):
                  tmp = get()
                  has_tmp = True
              else:
                  has_tmp = False
              if has_tmp:
                  put(tmp)
              i += 1

      """
}

test "a loop whose first round always finishes is written as an if" {
  steps = [repeat("i", "i < n", [finish("i")]), finish("0")]
  expect returning_int(steps)
    .emit(cleanup.c, each(Style.all))
    .contains("i = 0;\n    if (i < n) \{\n        return i;\n    }\n    return 0;")
}

test "a round's own resource can't be used once that round has ended" {
  round = [get("item"), use("item")]
  (steps, place): (List<Step>, Text) = each(
    ([repeat("i", "i < n", round), use("item")], "3"),
    ([repeat("i", "i < n", [use("item")] + round)], "2.loop.1"),
    ([repeat("i", "i < n", [acquire("item", "item = next(item);", "put(item);")])], "2.loop.1"),
    ([repeat("i", "more(item)", round)], "2"),
    ([repeat("item->i", "more()", round)], "2"),
    ([repeat("i", "more(alias)", round).using(["item"])], "2"),
    ([repeat("i", "i < n", [branch("c", round, [use("item")])])], "2.loop.1.otherwise.1"),
    ([repeat("i", "i < n", [repeat("j", "j < n", round), use("item")])], "2.loop.2"),
    ([repeat("i", "i < n", [repeat("j", "j < n", [use("item")])] + round)], "2.loop.1.loop.1"),
  )

  expect verdict([get("list")] + steps) == "step {place}: {handed_over("item")}"
}

test "a loop's `ignoring` covers its condition, and not its steps" {
  expect verdict([repeat("i", "item != 0", [get("item")]).ignoring(["item"])]) == "built"
  expect verdict([repeat("i", "c", [use("item"), get("item")]).ignoring(["item"])])
    == "step 1.loop.1: {handed_over("item")}"
}

test "no release can use a resource that has been released or handed over in a round" {
  lock = acquire("lock", "", "drop(item);")
  unmet = "releasing lock uses item, which may have been handed over"
  expect verdict([repeat("i", "c", [get("item"), lock])]) == "built"
  expect verdict([repeat("i", "c", [get("item"), lock, give("item")])]) == "step 1: {unmet}"
  expect verdict([repeat("i", "c", [get("item")]), lock]) == "step 3: {unmet}"
}

test "a later round may fill its own name by assignment, but not by address, if it can fail" {
  (code, expected): (Text, Text) = each(
    ("fd = open(i);", "built"),
    ("open_into(&fd);", "step 1.loop.1.failure.1: {handed_over("fd")}"),
  )

  open = acquire("fd", code, "close(fd);", fails_if("fd < 0", "fd"))
  expect verdict([repeat("i", "i < n", [open])]) == expected
}

test "a round that names its own resource as it fills it has to be `ignoring` it" {
  fill = acquire("p", "p = malloc(sizeof *p);", "free(p);")
  expect verdict([repeat("i", "i < n", [fill])]) == "step 1.loop.1: {handed_over("p")}"

  steps = [repeat("i", "i < n", [fill.ignoring(["p"])]), finish("0")]
  expect returning_int(steps).emit(cleanup.c, each(Style.all)).ends_with("""
        while (i < n) \{
            p = malloc(sizeof *p);
            free(p);
            i += 1;
        }
        return 0;
    }

    """)
}

test "a round can only hand over an older resource on its way to a finish" {
  older = each(get("dev"), branch("c", [get("dev")]))
  take_dev = transfer([], "take(dev);", if_held: ["dev"])
  refusal = "dev is from before the loop, so a round that hands it over has to finish"
  expect verdict([older, repeat("i", "c", [take_dev])]) == "step 2.loop.1: {refusal}"
  expect verdict([older, repeat("i", "c", [take_dev, get("dev")])]) == "step 2.loop.1: {refusal}"
  expect verdict([repeat("i", "c", [older, repeat("j", "c", [take_dev]), finish("1")])])
    == "step 1.loop.2.loop.1: {refusal}"

  leaving = branch("c", [take_dev, branch("d", [get("dev")]), finish("1")])
  expect verdict([older, repeat("i", "c", [leaving]), use("dev")]) == "built"
}

test "a loop needs a condition, and an index that no loop around it has" {
  expect verdict([repeat(" ", "c", [])]) == "step 1: the index is blank"
  expect verdict([repeat("i", "\n", [])]) == "step 1: the condition is blank"
  expect verdict([repeat("s.i", "c", [repeat("j", "c", [repeat("s . i", "c", [])])])])
    == "step 1.loop.1.loop.1: another loop may still need the index s.i"
  expect verdict([repeat("i", "c", [get("a")]), repeat("i", "c", [get("a")])]) == "built"
}

test "a syntax with no loops only fails to emit a procedure that has one" {
  (plain, style) = (Syntax { ..cleanup.c, loops: none }, each(Style.all))
  expect samples.straight().emit(plain, style) == samples.straight().emit(cleanup.c, style)

  looping = repeat("i", "c", each([], [finish("1")]))
  expect returning_int([branch("c", [looping]), finish("0")]).emit(plain, style) fails :no_loops
}

test "an added name gets a number if a loop has it" {
  looping = each(
    repeat("result", "c", []),
    repeat("i", "result", []),
    repeat("i", "c", [repeat("j", "c", [call("result;")])]),
  )

  code = returning_int([get("a"), looping, finish("0")]).emit(cleanup.c, each(Style.all))
  expect code.contains("return result_2;")
}

test "the blocks inside a loop count toward Python's 100 levels of indentation" {
  var deep: List<Step> = [call("work()")]
  for _ in 0..15 { deep = [branch("c", deep)] }
  steps = [get("a")] + List.filled(85, call("", fails_if("bad()", "1"))) + [repeat("i", "c", deep)]
  code = returning_int(steps + [finish("0")]).emit(cleanup.python, :nested)
  expect code.lines().count(line => line.starts_with("    ".repeat(100))) == 0
}
