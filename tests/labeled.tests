import cleanup { Description, Syntax, acquire, branch, call, finish }
import ./samples { get, returning_int }

test "each failure jumps to the release of the newest thing that it holds" {
  expect samples.straight().emit(cleanup.c, :labeled) == """
    int f(void)
    \{
        int result;

        a = get();
        if (!a) \{
            return -1;
        }
        b = get();
        if (!b) \{
            result = -1;
            goto release_a;
        }
        rc = work(a, b);
        if (rc) \{
            result = rc;
            goto release_b;
        }
        result = b->n;
    release_b:
        put(b);
    release_a:
        put(a);
        return result;
    }

    """
}

test "what the caller takes over is only released on failure" {
  expect samples.kept_on_success().emit(cleanup.c, :labeled).ends_with("""
        return 0;
    release_b:
        put(b);
    release_a:
        put(a);
        return result;
    }

    """)
}

test "a release tests a flag only for the exits that need it" {
  expect samples.disagreeing().emit(cleanup.c, :labeled) == """
    int f(void)
    \{
        int result;
        int has_a = 0;
        int has_b = 0;

        a = get();
        if (!a) \{
            return -1;
        }
        if (big) \{
            b = get();
            if (!b) \{
                result = -1;
                goto release_a;
            }
            has_a = 1;
            has_b = 1;
        } else \{
            give(a);
        }
        result = 0;
        if (has_b) \{
            put(b);
        }
        if (has_a) \{
            put(a);
        }
        return result;
    release_a:
        put(a);
        return result;
    }

    """
}

test "a procedure with no result has no variable for one, and text of several lines is indented" {
  steps = [
    acquire("m", "lock(m);", "sync(m);\n\nunlock(m);\n"),
    branch("a || b", [], [call("f();")]),
  ]
  procedure = cleanup.build(Description { header: "void f(void)", locals: ["int a, b;"], steps })
  expect procedure.emit(cleanup.c, :labeled) == """
    void f(void)
    \{
        int a, b;

        lock(m);
        if (!(a || b)) \{
            f();
        }
        sync(m);

        unlock(m);
    }

    """
}

test "the names that are added never clash with the author's" {
  steps = [call("result = result_2;"), get("d->x"), branch("has_d_y", [get("d->y")])]
  code = returning_int(steps + [finish("release_d_x")]).emit(cleanup.c, :labeled)
  expect code.contains("int result_3;") and code.contains("int has_d_y_2 = 0;")
  expect code.contains("goto release_d_x_2;")
}

test "a syntax that would lose code is refused" {
  procedure = samples.straight()
  expect procedure.emit(Syntax { ..cleanup.c, labels: none }, :labeled) fails :no_labels
  _ = procedure.emit(Syntax { ..cleanup.c, assign: "$name = $val;" }, :labeled) catch e {
    expect "{e}" == "the syntax's assign has to contain $value"
    return
  }

  expect false
}
