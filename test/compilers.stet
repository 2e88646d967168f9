// Builds random procedures with each target's real compiler, runs every path through them, and
// compares what ran with the model. A target whose compiler isn't installed is skipped.

import cleanup { Style, Syntax }
import exec
import io
import settings
import ../tests/generate { Sample }
import ../tests/model

const sample_count = 120

table Target | syntax: Syntax | tool: Str | file: Str {
  c          | cleanup.c      | "gcc"     | "main.c"
  rust       | cleanup.rust   | "rustc"   | "main.rs"
  python     | cleanup.python | "python3" | "main.py"
}

data Mismatch { target: Target, style: Style }

// `ask` takes its answers from one string, which has those of every run, in order.
fn support(target: Target, answers: Str) -> Text {
  match target {
    :c => """
      #include <stdio.h>
      enum \{ a, b, c, d };
      static const char *answers = "{answers}";
      int op(int n, int used) \{ (void)used; printf("%d ", n); return n; }
      int ask(int n, int used) \{ op(n, used); return *answers++ == '1'; }
      void show(int value) \{ printf("= %d\\n", value); }
      """
    :rust => """
      #![allow(non_upper_case_globals, unused_assignments)]
      use std::sync::atomic::\{AtomicUsize, Ordering};
      const a: i32 = 0; const b: i32 = 0; const c: i32 = 0; const d: i32 = 0;
      static AT: AtomicUsize = AtomicUsize::new(0);
      fn op(n: i32, _: i32) -> i32 \{ print!("\{n} "); n }
      fn ask(n: i32, _: i32) -> bool \{
          op(n, 0);
          b"{answers}"[AT.fetch_add(1, Ordering::Relaxed)] == b'1'
      }
      fn show(value: i32) \{ println!("= \{value}"); }
      """
    :python => """
      a = b = c = d = 0
      answers = iter("{answers}")
      def op(n, _): print(n, end=" "); return n
      def ask(n, _): op(n, 0); return next(answers) == "1"
      def show(value): print("=", value)
      """
  }
}

fn header(target: Target, name: Str, returns_value: Bool) -> Text {
  match target {
    :c => "{if returns_value { "int" } else { "void" }} {name}(void)"
    :rust => "fn {name}(){if returns_value { " -> i32" } else { "" }}"
    :python => "def {name}()"
  }
}

fn repeated(target: Target, count: Int, body: Str) -> Text {
  match target {
    :c => "for (int i = 0; i < {count}; i++) \{ {body} }\n"
    :rust => "for _ in 0..{count} \{ {body} }\n"
    :python => "for _ in range({count}): {body}\n"
  }
}

fn entry_point(target: Target, body: Str) -> Text {
  match target {
    :c => "int main(void) \{\n{body}}\n"
    :rust => "fn main() \{\n{body}}\n"
    :python => body
  }
}

fn output_of(target: Target, source: Str) -> Text {
  io.with_temp_folder(folder => {
    io.save("{folder}/{target.file}", source)
    start = exec.Start { folder }
    match target {
      :c => _ = exec.output("gcc -std=c99 -O1 -Wall -Wextra -Werror main.c -o main", start)
      :rust => _ = exec.output("rustc -D warnings main.rs -o main", start)
      :python => return exec.output("python3 main.py", start)
    }

    program: Path = "{folder}/main"
    exec.output("{program}")
  })
}

fn compare(samples: [Sample], target: Target, style: Style) {
  var procedures = "", calls = "", answers = "", expected = ""
  for index, sample in samples {
    name = "f{index}"
    result_type = if target == :rust { "i32" } else { "int" }
    description = generate.describe(sample, header(target, name, sample.returns_value), result_type)
    procedures.add(cleanup.build(description).emit(target.syntax, style))

    runs = model.judge(sample.moves).runs
    call = if sample.returns_value { "show({name}());" } else { "{name}(); show(0);" }
    calls.add(repeated(target, runs.size, call))
    for run in runs {
      for answer in run.answers {
        answers.add(if answer { "1" } else { "0" })
      }

      for number in run.trace { expected.add("{number} ") }
      expected.add("= {run.value else 0}\n")
    }
  }

  source = "{support(target, answers)}\n{procedures}{entry_point(target, calls)}"
  if output_of(target, source) != expected { fail Mismatch { target, style } }
  Console.print("{target}, {style}: {expected.lines().size} paths ran as the model says")
}

fn main() {
  samples = List.filled_by(sample_count, seed => generate.grow(seed, 30, _ => {}))
  for target in Target.all {
    if not is_installed(target) {
      if settings.path("SKIP_FILE") is some(file) { io.save(file, "{target.tool} isn't installed") }
      continue
    }

    compare(samples, target, :nested)
    if target.syntax.labels is not none { compare(samples, target, :labeled) }
  }
}

fn is_installed(target: Target) -> Bool {
  match target {
    :c => exec.check_exists("gcc")
    :rust => exec.check_exists("rustc")
    :python => exec.check_exists("python3")
  } catch _ {
    return false
  }

  true
}
