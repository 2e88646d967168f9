// The names that the package adds mustn't capture the author's, wherever those are written.

import cleanup { Description, Style, acquire, branch, call, fails_if, finish }

type Place =
  | header
  | result_type
  | local
  | resource
  | acquisition
  | release
  | call
  | condition
  | failure_condition
  | value_with_cleanup
  | value_without_cleanup

// This needs a result, a flag for b and a label for a. It has `word` in just one place.
fn emitted(word: Str, place: Place?, style: Style) -> Text {
  var texts = List.filled(Place.all.size, "x")
  texts[Int(Place.resource)] = "r"  // The value is x, and so mustn't be released.
  if place is some(found) { texts[Int(found)] = word }
  steps = [
    call(texts[Int(Place.call)], fails_if("early", texts[Int(Place.value_without_cleanup)])),
    acquire(texts[Int(Place.resource)], "HIDDEN_GET();", "HIDDEN_PUT();"),
    acquire("a", texts[Int(Place.acquisition)], texts[Int(Place.release)]),
    call("", fails_if(texts[Int(Place.failure_condition)], "1")),
    branch(texts[Int(Place.condition)], [acquire("b", "get(b);", "put(b);")]),
    finish(texts[Int(Place.value_with_cleanup)]),
  ]

  cleanup.build(Description {
    header: "f({texts[Int(Place.header)]})",
    result_type: texts[Int(Place.result_type)],
    locals: ["int y;", "int {texts[Int(Place.local)]};"],
    steps,
  }).emit(cleanup.c, style)
}

test "an added name gets a number if the author's text has it anywhere" {
  (word, plain, numbered) = each(
    ("result", "return result;\n}", "return result_2;\n}"),
    ("has_b", "if (has_b) \{\n        put(b)", "if (has_b_2) \{\n        put(b)"),
    ("release_a", "goto release_a;", "goto release_a_2;"),
  )

  expect emitted(word, none, :labeled).contains(plain)
  code = emitted(word, each(Place.all), :labeled)
  expect code.contains(numbered) and not code.contains(plain)
}

test "nested blocks avoid the author's names too" {
  place = each(Place.all)
  expect emitted("result", place, :nested).contains(" result_2;\n    int has_b = 0;")
  expect emitted("has_b", place, :nested).contains(" result;\n    int has_b_2 = 0;")
}

test "a word in a string counts, since the string may interpolate it" {
  expect emitted(`print(f"{result}")`, :call, :nested).contains("return result_2;")
}

test "added names differ from each other, even if their resources' names are alike" {
  steps = ["d->x", "d.x", "d_x_2"].map(name => branch("c", [acquire(name, "", "put({name});")]))
  code = cleanup.build(Description { header: "f()", steps }).emit(cleanup.c, each(Style.all))
  expect code.contains("int has_d_x = 0;\n    int has_d_x_2 = 0;\n    int has_d_x_2_2 = 0;\n")
}
