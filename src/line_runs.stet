// What it means to run a laid-out body, for claims. It's read a line at a time, as the target
// would.

import ./holds { Assignment, Index }
import ./lines { Line }
import ./plan_runs { Counts, Progress, after_cleanup, is_met }
import ./runs { History, Outcome }

// An arm that isn't taken is skipped, and the number counts the blocks that are open inside it. A
// jump only looks forward for its label.
pub spec type Mode = running | skipping(Int) | jumping(Int) | returned

// `result` is the value that was saved or returned.
pub spec data Machine {
  history: History,
  assigned: List<Assignment> = [],
  counts: Counts = Counts {},
  result: Text? = none,
  mode: Mode = :running,
}

pub spec fn Machine.progress(self) -> Progress {
  Progress { history: @history, assigned: @assigned, counts: @counts }
}

// A cleanup changes nothing else.
pub spec fn Machine.with_cleanup(self, cleaned: Progress) -> Machine {
  Machine { ..self, history: cleaned.history, counts: cleaned.counts }
}

pub spec fn after_lines(lines: [Line], machine: Machine) -> Machine {
  last = lines.last() else return machine
  after_line(last, after_lines(lines[..lines.size - 1], machine))
}

pub spec fn after_line(line: Line, machine: Machine) -> Machine {
  match machine.mode {
    :running => after_running(line, machine)
    :skipping(depth) => Machine { ..machine, mode: after_skipping(line, depth) }
    :jumping(target) => if line is :label(number) and number == target {
      Machine { ..machine, mode: :running }
    } else {
      machine
    }
    :returned => machine
  }
}

pub spec fn after_running(line: Line, machine: Machine) -> Machine {
  history = machine.history
  match line {
    :code(code) => Machine { ..machine, history: history.after(:ran(code)) }
    :assign(change) => Machine { ..machine, assigned: machine.assigned + [change] }
    :open_if(condition) => Machine {
      ..machine,
      history: history.after_asking(condition.text),
      mode: if is_met(condition, history) { :running } else { :skipping(0) },
    }
    :otherwise => Machine { ..machine, mode: :skipping(0) }
    :close | :label(_) | :idle => machine
    :release(cleanup) => machine.with_cleanup(after_cleanup(cleanup, machine.progress()))
    :save_result(value) => Machine {
      ..machine,
      history: history.after(:worked_out(value)),
      result: value,
    }
    :return_saved => Machine { ..machine, mode: :returned }
    :return_now(value) => Machine {
      ..machine,
      history: history.after_working_out(value),
      result: value,
      mode: :returned,
    }
    :jump(number) => Machine { ..machine, mode: :jumping(number) }
    :start(index) => Machine { ..machine, counts: machine.counts.with_number(index, 0) }
    :repeat(index, condition, body) =>
      after_passes(index, condition, body, machine, history.answers.size).after_asking(condition)
  }
}

// Runs at most `count` rounds. A jump or a return leaves the loop.
pub spec fn after_passes(
  index: Index,
  condition: Text,
  body: [Line],
  start: Machine,
  count: Int,
) -> Machine {
  if count <= 0 { return start }
  machine = after_passes(index, condition, body, start, count - 1)
  if machine.mode != :running or not machine.history.next_answer() { return machine }
  after_lines(body, machine.after_asking(condition)).counted_up(index)
}

pub spec fn Machine.after_asking(self, condition: Text) -> Machine {
  if @mode == :running {
    Machine { ..self, history: @history.after_asking(condition) }
  } else {
    self
  }
}

pub spec fn Machine.counted_up(self, index: Index) -> Machine {
  if @mode == :running { Machine { ..self, counts: @counts.counted_up(index) } } else { self }
}

pub spec fn after_skipping(line: Line, depth: Int) -> Mode {
  match line {
    :open_if(_) => :skipping(depth + 1)
    :otherwise => if depth == 0 { :running } else { :skipping(depth) }
    :close => if depth == 0 { :running } else { :skipping(depth - 1) }
    else => :skipping(depth)
  }
}

// This is none if the body never returns. One that `may_run_off` its end returns nothing there.
pub spec fn body_outcome(body: [Line], may_run_off: Bool, history: History) -> Outcome? {
  end = after_lines(body, Machine { history })
  if end.mode == :returned { return Outcome { history: end.history, value: end.result } }
  if end.mode == :running and may_run_off {
    Outcome { history: end.history, value: none }
  } else {
    none
  }
}

pub proof fn lines_in_turn(first: [Line], second: [Line], machine: Machine) {
  claim after_lines(first + second, machine) == after_lines(second, after_lines(first, machine))

  if second.size > 0 { lines_in_turn(first, second[..second.size - 1], machine) }
}

pub proof fn then_line(lines: [Line], line: Line, machine: Machine) {
  claim after_lines(lines + [line], machine) == after_line(line, after_lines(lines, machine))
}
