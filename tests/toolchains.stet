// Builds and runs a program with each target's real compiler.

import cleanup { Style, Syntax }
import exec
import io
import settings

pub table Target | syntax: Syntax | tool: Str | file: Str | integer: Str {
  c              | cleanup.c      | "gcc"     | "main.c"  | "int"
  rust           | cleanup.rust   | "rustc"   | "main.rs" | "i32"
  python         | cleanup.python | "python3" | "main.py" | "int"
}

pub fn header(target: Target, name: Str, returns_value: Bool) -> Text {
  match target {
    :c => "{if returns_value { "int" } else { "void" }} {name}(void)"
    :rust => "fn {name}(){if returns_value { " -> i32" } else { "" }}"
    :python => "def {name}()"
  }
}

pub fn entry_point(target: Target, body: Str) -> Text {
  match target {
    :c => "int main(void) \{\n{body}}\n"
    :rust => "fn main() \{\n{body}}\n"
    :python => body
  }
}

pub fn output_of(target: Target, source: Str) -> Text {
  io.with_temp_folder(folder => {
    io.save("{folder}/{target.file}", source)
    start = exec.Start { folder }
    match target {
      :c => _ = exec.output("gcc -std=c99 -O1 -Wall -Wextra -Werror main.c -o main", start)
      :rust => _ = exec.output("rustc -D warnings main.rs -o main", start)
      :python => return exec.output("python3 main.py", start)
    }

    program: Path = "{folder}/main"
    exec.output("{program}")
  })
}

// Lists each style of each target. One whose compiler isn't installed is skipped.
pub fn installed() -> List<(Target, Style)> {
  var found = List<(Target, Style)>()
  for target in Target.all {
    if not is_installed(target) {
      if settings.path("SKIP_FILE") is some(file) { io.save(file, "{target.tool} isn't installed") }
      continue
    }

    for style in Style.all {
      if style == :nested or target.syntax.labels is not none { found.push((target, style)) }
    }
  }

  found
}

fn is_installed(target: Target) -> Bool {
  match target {
    :c => exec.check_exists("gcc")
    :rust => exec.check_exists("rustc")
    :python => exec.check_exists("python3")
  } catch _ {
    return false
  }

  true
}
