// Runs handwritten procedures with loops and early releases through each target's real compiler,
// with unsigned indexes.

import cleanup {
  Description, Step, Style, acquire, branch, call, fails_if, finish, release, repeat, transfer,
}
import ../tests/toolchains { Target, entry_point, header, output_of }

// `get` returns 1, 2, 3 and so on, and `gets` says what each of those is. It fails for one that's
// named "-", or returns -5 if it's called as `open`. `bad` and `big` are true of one round at most.
data Case { steps: List<Step>, gets: Text, expected: Text, n: Int = 3, bad: Int = 9, big: Int = 9 }

data Mismatch { target: Target, style: Style, expected: Text, found: Text }

fn get(name: Str) -> Step {
  acquire(name, "{name} = get();", "put({name});", fails_if("{name} == 0", "-1"))
}

fn rounds(steps: List<Step>, keeps: List<Text> = []) -> Step { repeat("i", "i < n", steps, keeps) }

fn loop_cases(target: Target) -> List<Case> {
  done = finish("0")
  check = call("", fails_if("bad(i)", "-2"))
  index: Text = if target == :rust { "i as i32" } else { "i" }

  queues = [
    acquire("bufs", "bufs = get_bufs();", "put_bufs(bufs);"),
    rounds([get("bufs[i]")], ["bufs[i]"]),
    call("", fails_if("bad(7)", "-2")),
    done,
  ]

  pairs = rounds([get("a[i]"), get("b[i]"), check], ["a[i]", "b[i]"])
  (counted, given) = ([pairs, finish(index)], [pairs, finish(index, gives: ["b[i]"])])
  items = [get("list"), repeat("i", "asked(i < n)", [get("item"), call("work(item);")]), done]
  optional = [rounds([branch("big(i)", [get("tmp")]), check]), done]
  first = rounds([get("a[i]")], ["a[i]"])
  second = repeat("j", "j < n", [get("b[j]")], ["b[j]"])
  grid = [
    rounds([get("row[i]"), repeat("j", "j < 2", [get("cell[j]")], ["cell[j]"])], ["row[i]"]),
    done,
  ]

  clock = [get("label"), get("clk[i]"), transfer(["label"], "take(label);")]
  leaving = branch("big(i)", [transfer(["dev"], "take(dev);"), done])
  clocks = [get("dev"), rounds(clock + [leaving], ["clk[i]"]), done]
  files = [
    rounds([acquire("fd", "fd = open_file(i);", "put(fd);", fails_if("fd < 0", "fd"))]),
    done,
  ]
  [
    Case { steps: queues, gets: "b0 b1 -", expected: "b1 b0 bufs = -1" },
    Case { steps: queues, gets: "-", expected: "bufs = -1" },
    Case { steps: queues, gets: "b0 b1 b2", bad: 7, expected: "b2 b1 b0 bufs = -2" },
    Case { steps: queues, gets: "", n: 0, expected: "bufs = 0" },
    Case { steps: counted, gets: "a0 b0 a1 -", expected: "a1 b0 a0 = -1" },
    Case { steps: counted, gets: "a0 b0 a1 b1", bad: 1, expected: "b1 a1 b0 a0 = -2" },
    Case { steps: counted, gets: "a0 b0 a1 b1 a2 b2", expected: "b2 a2 b1 a1 b0 a0 = 3" },
    Case { steps: given, gets: "a0 b0 a1 b1 a2 b2", expected: "a2 a1 a0 = 3" },
    Case { steps: items, gets: "list x y z", expected: "? work x ? work y ? work z ? list = 0" },
    Case { steps: optional, gets: "tmp", big: 0, bad: 1, expected: "tmp = -2" },
    Case { steps: [first, second, done], gets: "a0 a1 a2 b0 -", expected: "b0 a2 a1 a0 = -1" },
    Case { steps: [branch("big(0)", [first]), second, done], gets: "b0 -", expected: "b0 = -1" },
    Case { steps: grid, gets: "r0 c00 c01 r1 c10 -", expected: "c01 c00 c10 r1 r0 = -1" },
    Case { steps: clocks, gets: "dev l0 c0 l1 c1", big: 1, expected: "c1 c0 = 0" },
    Case { steps: files, gets: "fd0 -", expected: "fd0 = -5" },
  ]
}

// A loop keeps three names, and branches hand over all but one.
fn flag_cases() -> List<Case> {
  names: List<Text> = ["a[i]", "b[i]", "row[i]"]
  left: List<(Text, Text)> = [("a[i]", "p2 p1 p0"), ("b[i]", "q2 q1 q0"), ("row[i]", "r2 r1 r0")]
  left.map(((held, released)) => {
    handovers = names.map(name => {
      branch(if name == held { "n != 3" } else { "n == 3" }, [transfer([name], "")])
    })

    steps = [rounds(names.map(get), names)] + handovers + [finish("0")]
    Case { steps, gets: "p0 q0 r0 p1 q1 r1 p2 q2 r2", expected: "{released} = 0" }
  })
}

fn release_cases() -> List<Case> {
  (done, work) = (finish("0"), call("work(0);"))
  (peek, slow) = (call("", fails_if("bad(1)", "-2")), call("", fails_if("asked(bad(2))", "-3")))
  probe = [get("buf"), get("lock"), peek, release("lock"), slow, done]
  shared = [get("buf"), branch("big(0)", [get("lock")]), release("lock", true), work, done]
  piped = [
    branch("big(0)", [acquire("fd", "fd = get();", "work(fd);")], [get("fd")]),
    release("fd"),
    slow,
    done,
  ]
  again = [get("item"), release("item"), get("item"), done]
  early = [get("item"), branch("big(0)", [release("item")]), work, release("item", true), done]
  clocks = [get("dev"), rounds([get("tmp"), release("tmp"), get("clk[i]")], ["clk[i]"]), done]
  kept = [get("dev"), rounds([get("a[i]")], ["a[i]"]), release("a[i]"), slow, done]

  [
    Case { steps: probe, gets: "buf lock", bad: 1, expected: "lock buf = -2" },
    Case { steps: probe, gets: "buf lock", bad: 2, expected: "lock ? buf = -3" },
    Case { steps: probe, gets: "buf lock", expected: "lock ? buf = 0" },
    Case { steps: shared, gets: "buf lock", big: 0, expected: "lock work buf = 0" },
    Case { steps: shared, gets: "buf", expected: "work buf = 0" },
    Case { steps: piped, gets: "fd", big: 0, expected: "work ? = 0" },
    Case { steps: piped, gets: "fd", expected: "fd ? = 0" },
    Case { steps: again, gets: "x y", expected: "x y = 0" },
    Case { steps: again, gets: "x -", expected: "x = -1" },
    Case { steps: early, gets: "x", big: 0, expected: "x work = 0" },
    Case { steps: early, gets: "x", expected: "work x = 0" },
    Case { steps: clocks, gets: "dev t0 c0 t1 -", expected: "t0 t1 c0 dev = -1" },
    Case { steps: kept, gets: "dev a0 a1 a2", expected: "a2 a1 a0 ? dev = 0" },
    Case { steps: kept, gets: "dev a0 a1 a2", bad: 2, expected: "a2 a1 a0 ? dev = -3" },
    Case { steps: kept, gets: "dev", n: 0, expected: "? dev = 0" },
  ]
}

fn order_cases() -> List<Case> {
  (done, work) = (finish("0"), call("work(0);"))
  start: List<Step> = [get("buf"), get("lock")]
  in_order = start + [release("lock"), release("buf"), work, done]
  handed = start + [transfer(["lock"], "take(lock);"), release("buf"), work, done]
  by_transfer = start + [transfer(["buf"], "put(buf);"), done]
  either = [branch("big(0)", [get("buf")], [get("lock")]), release("buf", true), work, done]
  pairs = rounds([get("a[i]"), get("b[i]")], ["a[i]", "b[i]"])
  one = [pairs, transfer(["b[i]"], ""), release("a[i]"), work, done]

  // The other arm's rounds still need the index.
  apart = branch("big(0)", [rounds([get("a[i]")], ["a[i]"])], [rounds([get("b[i]")], ["b[i]"])])
  arms = [apart, release("a[i]", true), work, done]
  twice = [repeat("j", "j < 2", [apart, release("a[i]", true), work]), done]
  [
    Case { steps: in_order, gets: "buf lock", expected: "lock buf work = 0" },
    Case { steps: handed, gets: "buf lock", expected: "buf work = 0" },
    Case { steps: by_transfer, gets: "buf lock", expected: "buf lock = 0" },
    Case { steps: either, gets: "buf", big: 0, expected: "buf work = 0" },
    Case { steps: either, gets: "lock", expected: "work lock = 0" },
    Case { steps: one, gets: "a0 b0 a1 b1 a2 b2", expected: "a2 a1 a0 work = 0" },
    Case { steps: one, gets: "", n: 0, expected: "work = 0" },
    Case { steps: arms, gets: "a0 a1 a2", big: 0, expected: "a2 a1 a0 work = 0" },
    Case { steps: arms, gets: "b0 b1 b2", expected: "work b2 b1 b0 = 0" },
    Case { steps: twice, gets: "a b c d", n: 2, big: 0, expected: "b a work d c work = 0" },
    Case { steps: twice, gets: "a b c d", n: 2, expected: "work b a work d c = 0" },
  ]
}

fn index_cases(target: Target) -> List<Case> {
  done = finish("0")
  search = repeat("i", "i < 2", [])
  lock = acquire("lock", "a[i] = get();", "put(a[i]);")
  (over_i, over_j) = (rounds([call("work(0);")]), repeat("j", "j < n", [call("work(0);")]))
  index: Text = if target == :rust { "refs[dev as usize]" } else { "refs[dev]" }
  holding = repeat(index, "{index} < n", [acquire("ref", "", "work(0);")], ["ref"])
  together = [get("dev"), holding, transfer(["dev", "ref"], "put(dev);"), done]
  in_turn = [get("dev"), holding, release("ref"), transfer(["dev"], "put(dev);"), done]
  pushing = rounds([acquire("item", "item = get();", "work(0);")], ["item"])
  freed: List<Step> = [get("item"), release("item"), pushing]
  taken = freed + [transfer(["item"], "take(0);"), done]
  [
    Case { steps: freed + [done], gets: "x", expected: "x work work work = 0" },
    Case { steps: freed + [release("item"), done], gets: "x", expected: "x work work work = 0" },
    Case { steps: freed + [release("item"), done], gets: "x", n: 0, expected: "x = 0" },
    Case { steps: taken, gets: "x", expected: "x = 0" },
    Case { steps: together, gets: "dev", expected: "dev = 0" },
    Case { steps: in_turn, gets: "dev", expected: "work work work dev = 0" },
    Case { steps: [search, lock, over_j, done], gets: "a2", expected: "work work work a2 = 0" },
    Case {
      steps: [search, lock, release("lock"), over_i, done],
      gets: "a2",
      expected: "a2 work work work = 0",
    },
  ]
}

// Ten items are handled in batches of four, and `put` shows each batch's size as "#4".
fn count_cases(target: Target) -> List<Case> {
  (i, j): (Text, Text) = if target == :rust { ("i as i32", "j as i32") } else { ("i", "j") }
  and_also: Text = if target == :python { "and" } else { "&&" }
  or_else: Text = if target == :python { "or" } else { "||" }
  batch =
    repeat("j", "j < 4 {and_also} 4 * i + j < 10", [acquire("b[j]", "", "work(0);")], ["b[j]"])
  given = repeat("i", "i == 0 {or_else} j == 4", [batch, transfer(["b[j]"], "put({j});")])
  used = rounds([batch, call("put({j});").using(["b[j]"])])
  kept = rounds([get("a[i]")], ["a[i]"])
  again = [kept, release("a[i]"), rounds([]), finish(i)]
  [
    Case { steps: [given, finish("0")], gets: "", expected: "#4 #4 #2 = 0" },
    Case {
      steps: [used, finish("0")],
      gets: "",
      expected: "#4 work work work work #4 work work work work #2 work work = 0",
    },
    Case { steps: [kept, finish(i)], gets: "a0 a1 a2", expected: "a2 a1 a0 = 3" },
    Case { steps: again, gets: "a0 a1 a2", expected: "a2 a1 a0 = 3" },
  ]
}

fn support(target: Target) -> Text {
  match target {
    :c => """
      #include <stdio.h>
      unsigned i, j, n, refs[2], count, failing, bad_round, big_round;
      int buf, lock, list, item, tmp, dev, label, fd;
      int *bufs, room[3], a[3], b[3], row[3], cell[3], clk[3];
      void begin(int f, int x, int y) \{ count = 0; failing = f; bad_round = x; big_round = y; }
      int get(void) \{ return ++count == failing ? 0 : count; }
      int open_file(unsigned at) \{ (void)at; return get() ? (int)count : -5; }
      int *get_bufs(void) \{ return room; }
      void put(int x) \{ printf("#%d ", x); }
      void put_bufs(int *x) \{ (void)x; printf("bufs "); }
      void take(int x) \{ (void)x; }
      void work(int x) \{ (void)x; printf("work "); }
      int asked(int answer) \{ printf("? "); return answer; }
      int bad(unsigned at) \{ return at == bad_round; }
      int big(unsigned at) \{ return at == big_round; }
      void show(int value) \{ printf("= %d\\n", value); }
      """
    :rust => """
      #![allow(unused_assignments, unused_mut, unused_variables)]
      thread_local!(static STATE: std::cell::Cell<[usize; 4]> = Default::default());
      fn begin(failing: usize, bad: usize, big: usize) \{ STATE.set([0, failing, bad, big]); }
      fn get() -> i32 \{
          let mut state = STATE.get();
          state[0] += 1;
          STATE.set(state);
          if state[0] == state[1] \{ 0 } else \{ state[0] as i32 }
      }
      fn open_file(_: usize) -> i32 \{ match get() \{ 0 => -5, fd => fd } }
      fn get_bufs() -> [i32; 3] \{ [0; 3] }
      fn put(x: i32) \{ print!("#\{x} "); }
      fn put_bufs(_: [i32; 3]) \{ print!("bufs "); }
      fn take(_: i32) \{}
      fn work(_: i32) \{ print!("work "); }
      fn asked(answer: bool) -> bool \{ print!("? "); answer }
      fn bad(at: usize) -> bool \{ at == STATE.get()[2] }
      fn big(at: usize) -> bool \{ at == STATE.get()[3] }
      fn show(value: i32) \{ println!("= \{value}"); }
      """
    :python => """
      a, b, row, cell, clk, refs = ([0] * 3 for _ in range(6))
      def begin(*given): global state; state = [0, *given]
      def get(): state[0] += 1; return 0 if state[0] == state[1] else state[0]
      def open_file(_): return get() or -5
      def get_bufs(): return [0] * 3
      def put(x): print(f"#\{x}", end=" ")
      def put_bufs(_): print("bufs", end=" ")
      def take(_): pass
      def work(_): print("work", end=" ")
      def asked(answer): print("?", end=" "); return answer
      def bad(at): return at == state[2]
      def big(at): return at == state[3]
      def show(value): print("=", value)
      """
  }
}

fn locals(target: Target, n: Int) -> List<Text> {
  if target != :rust { return ["n = {n};"] }
  [
    "let [mut i, mut j, n] = [7, 7, {n}usize];",
    "let mut refs = [7usize; 2];",
    "let [mut buf, mut lock, mut list, mut item, mut tmp, mut dev, mut label, mut fd] = [0; 8];",
    "let [mut bufs, mut a, mut b, mut row, mut cell, mut clk] = [[0; 3]; 6];",
  ]
}

fn compare(target: Target, style: Style) {
  var procedures = "", calls = ""
  all = loop_cases(target)
    + flag_cases()
    + release_cases()
    + order_cases()
    + index_cases(target)
    + count_cases(target)
  for at, case in all {
    description = Description {
      header: header(target, "f{at}", true),
      result_type: target.integer,
      locals: locals(target, case.n),
      steps: case.steps,
    }

    procedures.add(cleanup.build(description).emit(target.syntax, style))
    failing = (case.gets.words().list().find_where(name => name == "-") else -1) + 1
    calls.add("begin({failing}, {case.bad}, {case.big}); show(f{at}());\n")
  }

  output = output_of(target, "{support(target)}\n{procedures}{entry_point(target, calls)}")
  lines = output.lines()
  for at, case in all {
    found = lines[at].words().map(word => named(word, case)).join(" ")
    if found != case.expected {
      fail Mismatch { target, style, expected: case.expected, found }
    }
  }
}

fn named(word: Str, case: Case) -> Text {
  number = word.strip_prefix("#")?.to_int() else return word
  case.gets.words().get(number - 1) else word
}

fn main() {
  for (target, style) in toolchains.installed() { compare(target, style) }
}
