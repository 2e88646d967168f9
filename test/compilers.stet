// Builds random procedures with each target's real compiler, runs every path through them, and
// compares what ran with the model. A target whose compiler isn't installed is skipped.

import cleanup { Description, Step, Style, acquire, finish }
import ../tests/generate { Features, Sample }
import ../tests/model { Check, Code, Gifts, Held, Move }
import ../tests/toolchains { Target, entry_point, header, output_of }

const sample_count = 120

data Mismatch { target: Target, style: Style, subject: Text }

// `ask` takes its answers from one string, which has those of every run, in order.
fn support(target: Target, answers: Str) -> Text {
  match target {
    :c => """
      #include <stdio.h>
      enum \{ a, b, c, d };
      int _n[4];
      static const char *answers = "{answers}";
      int op(int n, int used) \{ (void)used; printf("%d ", n); return n; }
      int ask(int n, int used) \{ op(n, used); return *answers++ == '1'; }
      void show(int value) \{ printf("= %d\\n", value); }
      """
    :rust => """
      #![allow(non_upper_case_globals, unused_assignments)]
      use std::sync::atomic::\{AtomicUsize, Ordering};
      const a: i32 = 0; const b: i32 = 1; const c: i32 = 2; const d: i32 = 3;
      #[allow(dead_code)]
      struct Counter(i32);
      impl std::ops::Index<i32> for Counter \{
          type Output = i32;
          fn index(&self, _: i32) -> &i32 \{ &self.0 }
      }
      impl std::ops::IndexMut<i32> for Counter \{
          fn index_mut(&mut self, _: i32) -> &mut i32 \{ &mut self.0 }
      }
      static AT: AtomicUsize = AtomicUsize::new(0);
      fn op(n: i32, _: i32) -> i32 \{ print!("\{n} "); n }
      fn ask(n: i32, _: i32) -> bool \{
          op(n, 0);
          b"{answers}"[AT.fetch_add(1, Ordering::Relaxed)] == b'1'
      }
      fn show(value: i32) \{ println!("= \{value}"); }
      """
    :python => """
      a, b, c, d = range(4)
      _n = [0] * 4
      answers = iter("{answers}")
      def op(n, _): print(n, end=" "); return n
      def ask(n, _): op(n, 0); return next(answers) == "1"
      def show(value): print("=", value)
      """
  }
}

fn declaration(target: Target, index: Str) -> Text {
  is_embedded = index == generate.indexes[model.embedded_index]
  match target {
    :c if is_embedded => "{index} = {model.leftover};"
    :rust if is_embedded => "let mut _n = Counter({model.leftover});"
    :c => "int {index} = {model.leftover}; (void){index};"
    :rust => "let mut {index} = {model.leftover};"
    :python => "{index} = {model.leftover}"
  }
}

fn repeated(target: Target, count: Int, body: Str) -> Text {
  match target {
    :c => "for (int i = 0; i < {count}; i++) \{ {body} }\n"
    :rust => "for _ in 0..{count} \{ {body} }\n"
    :python => "for _ in range({count}): {body}\n"
  }
}

fn compare(samples: [Sample], target: Target, style: Style) {
  var procedures = "", calls = "", answers = "", expected = ""
  for index, sample in samples {
    name = "f{index}"
    signature = header(target, name, sample.returns_value)
    var description = generate.describe(sample, signature, target.integer)
    description.locals = generate.indexes.map(it => declaration(target, it))
    procedures.add(cleanup.build(description).emit(target.syntax, style))

    runs = model.judge(sample.moves).runs
    call = if sample.returns_value { "show({name}());" } else { "{name}(); show(0);" }
    calls.add(repeated(target, runs.size, call))
    for run in runs {
      for answer in run.answers {
        answers.add(if answer { "1" } else { "0" })
      }

      for number in run.trace { expected.add("{number} ") }
      expected.add("= {run.value else 0}\n")
    }
  }

  source = "{support(target, answers)}\n{procedures}{entry_point(target, calls)}"
  if output_of(target, source) != expected { fail Mismatch { target, style, subject: "paths" } }
  Console.print("{target}, {style}: {expected.lines().size} paths ran as the model says")
}

// Expressions that come to 2, with the operators that each target binds most loosely.
fn values(target: Target) -> List<Text> {
  match target {
    :c => ["op(1, 0), 2", "op(1, 0) ? op(3, 0), 2 : 4", "*(int[])\{ op(1, 0) } = 2"]
    :rust => ["if op(1, 0) > 0 \{ 2 } else \{ 3 }", "\{ op(1, 0); 2 }", "i32::max(1, 2)"]
    :python => ["2 if op(1, 0) else 3", "op(0, 0) or 2", "max(1, 2)"]
  }
}

// A value has to come out the same whether it's returned at once or saved over a cleanup.
fn compare_values(target: Target, style: Style) {
  var procedures = "", calls = "", count = 0
  cleanups: List<List<Step>> = [[], [acquire("a", "", "ask(0, a + b + c + d);")]]
  for value in values(target).flat_map(value => [value, " \n{value}"]) {
    for held in cleanups {
      count += 1
      description = Description {
        header: header(target, "f{count}", true),
        result_type: target.integer,
        steps: held + [finish(value)],
      }

      procedures.add(cleanup.build(description).emit(target.syntax, style))
      calls.add(repeated(target, 1, "show(f{count}());"))
    }
  }

  source = "{support(target, "0".repeat(count))}\n{procedures}{entry_point(target, calls)}"
  if output_of(target, source).count("= 2\n") != count {
    fail Mismatch { target, style, subject: "values" }
  }
}

// A run of calls that can fail, with a resource held, or with one that has a flag. In nested blocks
// each call could go a level deeper, and Python only allows 100.
fn long_samples(length: Size) -> List<Sample> {
  get = Move { action: :get(none, Held { resource: 0, release: code(1) }, none) }
  maybe_get = Move { action: :choose(code(2), [get], []) }
  leave = Move { action: :leave(none, Gifts {}) }
  calls = List.filled_by(length, n => may_fail(code(10 + n), [copy leave]))
  in_a_failure = may_fail(code(3), calls + [leave])
  in_a_branch = Move { action: :choose(code(4), [in_a_failure], []) }
  shapes = [[get] + calls, [maybe_get] + calls, [get, in_a_failure], [get, in_a_branch]]
  shapes.map(moves => Sample { moves, returns_value: false })
}

fn may_fail(condition: Code, moves: List<Move>) -> Move {
  Move { action: :work(none, Check { condition, moves }) }
}

fn code(number: Int) -> Code { Code { number, used: none } }

fn random_samples(features_of: fn(Int) -> Features) -> List<Sample> {
  List.filled_by(sample_count, seed => generate.grow(seed, 35, features_of(seed), _ => {}))
}

fn main() {
  samples = random_samples(_ => Features {})
    + random_samples(_ => Features { has_loops: true })
    + random_samples(seed => Features { has_loops: seed % 4 > 0, has_releases: true })
    + [89, 90, 98, 99, 120].flat_map(length => long_samples(length))
  for (target, style) in toolchains.installed() {
    compare(samples, target, style)
    compare_values(target, style)
  }
}
