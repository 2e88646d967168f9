// The code that's emitted to release what a loop keeps.

import cleanup { Step, Style, branch, finish, repeat }
import ./samples { get, give, keeping, python, returning_int }

test "the exits in a loop and after it share one unwinding" {
  steps = [keeping(["a[i]", "b[i]"]), finish("i")]
  expect returning_int(steps).emit(cleanup.c, :labeled) == """
    int f(void)
    \{
        int result;

        i = 0;
        while (i < n) \{
            a[i] = get();
            if (!a[i]) \{
                result = -1;
                goto release_b_i;
            }
            b[i] = get();
            if (!b[i]) \{
                result = -1;
                goto release_a_i;
            }
            i += 1;
        }
        result = i;
        goto release_b_i;
    release_a_i:
        put(a[i]);
    release_b_i:
        while (i > 0) \{
            i -= 1;
            put(b[i]);
            put(a[i]);
        }
        return result;
    }

    """
}

// Returns what follows the last exit's value.
fn last_cleanup(steps: List<Step>) -> Text { python(steps).cut_text("result = 0\n").1 else "" }

test "a loop that may not have run is only unwound if something that it kept is held" {
  expect last_cleanup([branch("c", [keeping(["a[i]"])])]).starts_with("""
        if has_a_i:
            while i > 0:
                i -= 1
                put(a[i]);
    """)

  expect last_cleanup([branch("c", [keeping(["a[i]", "b[i]"])])]).starts_with("""
        if has_b_i or has_a_i:
            while i > 0:
                i -= 1
                if has_b_i:
                    put(b[i]);
                if has_a_i:
                    put(a[i]);
    """)
}

test "an unwinding's guard has the flag of each name that it may release" {
  handovers = [
    branch("x", [give("p[i]")]),
    branch("y", [give("q[i]")]),
    branch("z", [give("r[i]")]),
  ]
  expect last_cleanup([keeping(["p[i]", "q[i]", "r[i]"])] + handovers).starts_with("""
        if has_r_i or has_q_i or has_p_i:
            while i > 0:
                i -= 1
                if has_r_i:
                    put(r[i]);
                if has_q_i:
                    put(q[i]);
                if has_p_i:
                    put(p[i]);
        return result
    """)
}

test "only the kept name that branches disagree about gets a flag" {
  both = keeping(["a[i]", "b[i]"])
  steps: List<Step> =
    each([both, branch("c", [give("a[i]")])], [branch("c", [both], [keeping(["b[i]"])])])
  expect last_cleanup(steps).starts_with("""
        while i > 0:
            i -= 1
            put(b[i]);
            if has_a_i:
                put(a[i]);
    """)
}

test "a kept resource needs no flag if paths only disagree about the round's own" {
  (first, second) = ([get("t"), get("u"), get("a[i]")], [get("a[i]"), get("t"), get("u")])
  either = each(branch("c", first, second), branch("c", second, first))
  steps = [repeat("i", "c", [either, give("t"), give("u")], ["a[i]"]), finish("0")]
  expect not returning_int(steps).emit(cleanup.c, each(Style.all)).contains("has_")
}

test "a name that's listed twice is kept once" {
  twice = repeat("i", "i < n", [get("a[i]")], ["a[i]", "a [ i ]"])
  expect last_cleanup([twice]) == last_cleanup([keeping(["a[i]"])])
}

// The random procedures are too small to have this.
test "a round's releases stay together, even if another path has a release between them" {
  apart = branch("d", [get("x"), keeping(["c[i]"])], [keeping(["a[i]", "b[i]"]), get("x")])
  expect last_cleanup([branch("e", [apart], [keeping(["a[i]", "b[i]", "c[i]"])])]) == """
        if has_c_i:
            while i > 0:
                i -= 1
                put(c[i]);
                if has_b_i:
                    put(b[i]);
                if has_a_i:
                    put(a[i]);
        if has_x:
            put(x);
        if has_b_i or has_a_i:
            while i > 0:
                i -= 1
                if has_b_i:
                    put(b[i]);
                if has_a_i:
                    put(a[i]);
        return result

    """
}
