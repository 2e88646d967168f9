// Which resources a step uses: those that its text names, and what `.using` and `.ignoring` change.
// src/mentions.tests has more on finding names in text.

import cleanup { branch, call, finish }
import ./samples { get, give, handed_over, hold, verdict, verdict_as_is }

test "`using` and `ignoring` add up, and only cover their own step" {
  start = [hold("a"), hold("b"), hold("c"), give("a"), give("b")]
  expect verdict_as_is(start + [call("f(a, b);").ignoring(["a"]).ignoring(["c", "b"])]) == "built"
  expect verdict_as_is(start + [call("f(a, b);").ignoring(["b"])]) == "step 6: {handed_over("a")}"
  expect verdict_as_is(start + [call("").using(["c", "a"]).using(["c"])])
    == "step 6: {handed_over("a")}"
  expect verdict_as_is(start + [call("f(a);").ignoring(["a"]).using(["a"])])
    == "step 6: {handed_over("a")}"
  expect verdict_as_is(start + [branch("a", [call("f(a);")]).ignoring(["a"])])
    == "step 6.then.1: {handed_over("a")}"
}

test "a use isn't hidden by the strings around it" {
  code = each(
    `join(r"\", a, r"\");`,
    `join(r#"5" wide"#, a, r#"6" long"#);`,
    `join("""5" wide""", a, """6" long""")`,
    "put('\"');\njoin(\"two\nlines\", a, \"two\nmore\");",
    `print("\(a)")`,
  )

  expect verdict_as_is([hold("a"), give("a"), call(code)]) == "step 3: {handed_over("a")}"
}

test "a use isn't hidden by the raw strings of C++ or C#" {
  code = each(`join(R"(")", a, R"(")");`, `Join(@"\", a, @"\"); // "`, `Join(@$"\", a); // "`)
  expect verdict([get("a"), give("a"), call(code)]) == "step 3: {handed_over("a")}"
}

test "a use isn't hidden by a dot that joins two strings" {
  expect verdict_as_is([hold("$a"), give("$a"), call(`echo "x".$a;`)])
    == "step 3: {handed_over("$a")}"
}

test "names that only differ in a string are different resources" {
  (log, out) = (`files["log"]`, `files["out"]`)
  expect verdict_as_is([hold(log), finish(gives: [out])]) == "step 2: no step acquires {out}"
  expect verdict_as_is([hold(log), hold(out), give(out), call("use({log});")]) == "built"
}

test "names that only differ in a string's spaces are different resources" {
  (tight, loose) = (`files["a-b"]`, `files["a - b"]`)
  expect verdict_as_is([hold(tight), finish(gives: [loose])]) == "step 2: no step acquires {loose}"
  expect verdict_as_is([hold(tight), hold(loose)]) == "built"
}
