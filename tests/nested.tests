import cleanup { Syntax, branch, call, fails_if, finish, transfer }
import ./samples { get, returning_int }

test "each release closes the block that its acquisition opened" {
  expect samples.straight().emit(cleanup.c, :nested) == """
    int f(void)
    \{
        int result;

        a = get();
        if (!a) \{
            return -1;
        }
        b = get();
        if (!b) \{
            result = -1;
        } else \{
            rc = work(a, b);
            if (rc) \{
                result = rc;
            } else \{
                result = b->n;
            }
            put(b);
        }
        put(a);
        return result;
    }

    """
}

test "a success that keeps everything returns from the innermost block" {
  expect samples.kept_on_success().emit(cleanup.c, :nested).ends_with("""
        b = get();
        if (!b) \{
            result = -1;
        } else \{
            c = get();
            if (!c) \{
                result = -1;
            } else \{
                return 0;
            }
            put(b);
        }
        put(a);
        return result;
    }

    """)
}

test "an exit inside a branch that carries on has its own releases, and no flag" {
  steps = [get("a"), branch("big", [call("", fails_if("bad", "-2"))]), finish("0")]
  expect returning_int(steps).emit(cleanup.c, :nested).ends_with("""
        if (big) \{
            if (bad) \{
                result = -2;
                put(a);
                return result;
            }
        }
        result = 0;
        put(a);
        return result;
    }

    """)
}

test "releases stay shared however many of the newest resources are handed over" {
  names = List.filled_by(20, n => "r{n}")
  kept = each(0..=20)
  code =
    returning_int(names.map(get) + [finish("0", names.last_items(kept))]).emit(cleanup.c, :nested)
  expect code.count("put(") < 2 * names.size  // With no sharing, there would be at least 190.
}

test "a run of items that are each handed to a list shares the list's release" {
  item = [get("item"), transfer(["item"], "", fails_if("add(list, item)", "-2"))]
  code = returning_int([get("list")] + item + item + item + [finish("0")]).emit(cleanup.c, :nested)
  expect code.count("put(list);") == 1
}

test "releases are shared unless that would go deeper than the syntax allows" {
  procedure = samples.straight()
  expect procedure.emit(Syntax { ..cleanup.c, max_depth: 2 }, :nested).count("put(a);") == 1
  expect procedure.emit(Syntax { ..cleanup.c, max_depth: 1 }, :nested).count("put(a);") == 3
}
