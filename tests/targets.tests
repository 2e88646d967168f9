import cleanup { Description, Style, acquire, branch, call, fails_if, finish }
import ./samples

fn sample() -> cleanup.Procedure {
  steps = [
    acquire("a", "get(a);", "put(a);"),
    call("", fails_if("early()")),
    branch("big()", [acquire("b", "get(b);", "put(b);")]),
    branch("poll()", []),
  ]

  cleanup.build(Description { header: "HEADER", steps })
}

test "Rust's labeled exits break out of blocks" {
  expect sample().emit(cleanup.rust, :labeled) == """
    HEADER \{
        let mut has_b = false;

        'release_a: \{
            get(a);
            if early() \{
                break 'release_a;
            }
            if big() \{
                get(b);
                has_b = true;
            }
            if poll() \{
            }
            if has_b \{
                put(b);
            }
        }
        put(a);
    }

    """
}

test "Python's blocks aren't closed, and are never empty" {
  expect sample().emit(cleanup.python, :nested) == """
    HEADER:
        has_b = False

        get(a);
        if not (early()):
            if big():
                get(b);
                has_b = True
            if poll():
                pass
            if has_b:
                put(b);
        put(a);

    """

  empty = cleanup.build(Description { header: "def f()", steps: [] })
  expect empty.emit(cleanup.python, :nested) == "def f():\n    pass\n"
}

test "Python has no labeled exits" {
  expect sample().emit(cleanup.python, :labeled) fails :no_labels
}

test "the whole of a value is returned" {
  comma = samples.returning_int([samples.get("a"), finish("errno = EIO, -1")])
  expect comma.emit(cleanup.c, each(Style.all)).contains("result = (errno = EIO, -1);")
  expect samples.returning_int([finish("\n1")]).emit(cleanup.python, :nested).contains("return 1")
}

test "a long procedure stays within Python's 100 levels of indentation" {
  steps = [samples.get("a")] + List.filled(99, call("", fails_if("bad()", "1"))) + [finish("0")]
  code = samples.returning_int(steps).emit(cleanup.python, :nested)
  expect code.lines().count(line => line.starts_with("    ".repeat(100))) == 0
}
