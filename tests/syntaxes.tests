// What can go wrong with a Syntax of the caller's own.

import cleanup { Description, Style, Syntax, acquire, fails_if, finish }
import ./samples { get, returning_int }

test "a variable in a template isn't captured by an added one" {
  traced = Syntax {
    ..cleanup.python,
    open_procedure: "$header:\n    result = enter()",
    return_value: "return leave(result, $value)",
  }

  code = returning_int([get("a"), finish("1")]).emit(traced, :nested)
  expect code.ends_with("return leave(result, result_2)\n")
}

test "a syntax with no way to return is refused" {
  steps = [acquire("a", "a = get();", "put(a);", fails_if("!a"))]
  procedure = cleanup.build(Description { header: "void f(void)", steps })
  _ = procedure.emit(Syntax { ..cleanup.c, return_nothing: "" }, each(Style.all)) catch e {
    expect "{e}" == "the syntax's return_nothing can't be blank"
    return
  }

  expect false
}
