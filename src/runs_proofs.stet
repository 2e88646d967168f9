// Lemmas about every run, which the other proofs build on.

part of runs

pub proof fn ops_keep_accounts(ops: [Op], run: Run, held: Held) {
  require run.accounts_for(held)
  claim after_ops(ops, run).accounts_for(held)

  if ops.last() is some(last) {
    ops_keep_accounts(ops[..ops.size - 1], run, held)
    op_keeps_accounts(last, after_ops(ops[..ops.size - 1], run), held)
  }
}

proof fn op_keeps_accounts(op: Op, run: Run, held: Held) {
  require run.accounts_for(held)
  claim after_op(op, run).accounts_for(held)

  if op is :branch(fork) {
    ops_keep_accounts(fork.then, run.after_asking(fork.condition), held)
    ops_keep_accounts(fork.otherwise, run.after_asking(fork.condition), held)
  }

  if op is :repeat(repeat) {
    rounds_keep_accounts(repeat, run.after_starting(repeat.index), run.history.answers.size, held)
  }

  if op is :release(disposal) {
    each_is_released_once(
      run.history,
      run.held.filter(it => it.resource == disposal.resource),
      held,
    )
  }

  if op is :exit(exit) {
    each_is_released_once(run.history.after_working_out(exit.value), run.held, held)
  }
}

proof fn rounds_keep_accounts(repeat: Loop, start: Run, count: Int, held: Held) {
  require start.accounts_for(held)
  claim after_rounds(repeat, start, count).accounts_for(held)

  if count > 0 {
    rounds_keep_accounts(repeat, start, count - 1, held)
    asked = after_rounds(repeat, start, count - 1).after_asking(repeat.condition)
    ops_keep_accounts(repeat.body, asked, held)
    round_keeps_accounts(after_ops(repeat.body, asked), repeat.keeps, held)
  }
}

proof fn round_keeps_accounts(run: Run, keeps: [Resource], held: Held) {
  require run.accounts_for(held)
  claim run.after_round(keeps).accounts_for(held)

  if run.rounds.last() is some(round) {
    each_is_released_once(run.history, run.held.filter(it => it.is_own(round.index, keeps)), held)
  }
}

proof fn each_is_released_once(history: History, stack: [Held], held: Held) {
  claim history.after_releasing(stack).release_count(held)
    == history.release_count(held) + stack.count_of(held)

  if stack.last() is some(newest) {
    each_is_released_once(history.after(:released(newest)), stack[..stack.size - 1], held)
  }
}

pub proof fn finished_runs_stay(ops: [Op], run: Run) {
  require run.has_finished
  claim after_ops(ops, run) == run
}

pub spec fn always_finishes(ops: [Op]) -> Bool {
  every run: Run { after_ops(ops, run).has_finished }
}

pub proof fn ops_in_turn(first: [Op], second: [Op], run: Run) {
  claim after_ops(first + second, run) == after_ops(second, after_ops(first, run))

  if second.size > 0 { ops_in_turn(first, second[..second.size - 1], run) }
}

// A run that carries on is inside the same loops as it was, and none makes up for a release that
// was out of order.
pub spec fn follows_on(end: Run, start: Run) -> Bool {
  (end.has_finished
      or (not start.has_finished and indexes_of(end.rounds) == indexes_of(start.rounds)))
    and (end.releases_out_of_order or not start.releases_out_of_order)
}

pub proof fn ops_follow_on(ops: [Op], run: Run) {
  claim follows_on(after_ops(ops, run), run)

  if ops.last() is some(last) {
    ops_follow_on(ops[..ops.size - 1], run)
    op_follows_on(last, after_ops(ops[..ops.size - 1], run))
  }
}

pub proof fn op_follows_on(op: Op, run: Run) {
  claim follows_on(after_op(op, run), run)

  if op is :branch(fork) {
    ops_follow_on(fork.then, run.after_asking(fork.condition))
    ops_follow_on(fork.otherwise, run.after_asking(fork.condition))
  }

  if op is :repeat(repeat) {
    rounds_follow_on(repeat, run.after_starting(repeat.index), run.history.answers.size)
  }
}

pub proof fn rounds_follow_on(repeat: Loop, start: Run, count: Int) {
  claim follows_on(after_rounds(repeat, start, count), start)

  if count > 0 {
    rounds_follow_on(repeat, start, count - 1)
    asked = after_rounds(repeat, start, count - 1).after_asking(repeat.condition)
    ops_follow_on(repeat.body, asked)
  }
}
