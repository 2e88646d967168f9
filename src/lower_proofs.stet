// Why the operations do what the steps do, on every path.

part of lower

// The operations only note what the text does with names, and do nothing when they run.
spec fn is_idle(ops: [Op]) -> Bool {
  every op in ops { op is :use(_, _) | :read_index(_, _) | :assign_kept(_, _) }
}

proof fn stays_idle(ops: [Op]) {
  require is_idle(ops)
  claim every run: Run { after_ops(ops, run) == run }
}

proof fn idle_from(ops: [Op], run: Run) {
  require is_idle(ops)
  claim after_ops(ops, run) == run
}

proof fn in_turn(first: [Op], second: [Op]) {
  claim every run: Run {
    after_ops(first + second, run) == after_ops(second, after_ops(first, run))
  }
}

// If a run has finished, it has returned a value just if the procedure has a result type.
spec fn Lowerer.fits(self, run: Run) -> Bool {
  not run.has_finished or (run.value is not none) == @returns_value
}

spec fn Lowerer.means(self, ops: [Op], block: [Step]) -> Bool {
  every run: Run {
    if not run.has_finished {
      after_ops(ops, run) == after_steps(block, @keeping, @numbering, run)
        and @fits(after_ops(ops, run))
    }
  }
}

spec fn Site.marks(self) -> Marks { Marks { used: @used, ignored: @ignored } }

spec fn Lowerer.means_step(self, ops: [Op], action: Action, site: Site) -> Bool {
  every run: Run {
    if not run.has_finished {
      after_ops(ops, run) == after_step(action, site.marks(), @keeping, @numbering, run)
        and @fits(after_ops(ops, run))
    }
  }
}

proof fn lower_next(
  lowerer: Lowerer,
  ops: [Op],
  uses: [Op],
  more: [Op],
  block: [Step],
  at: Int,
  site: Site,
) {
  require 0 <= at < block.size, lowerer.means(ops, block[..at])
  require site.marks() == marks_of(block[at], lowerer.numbering)
  require is_idle(uses), lowerer.means_step(more, block[at].action, site)
  claim lowerer.means(ops + uses + more, block[..at + 1])

  prove every run: Run {
    if not run.has_finished {
      after_ops(ops + uses + more, run)
          == after_steps(block[..at + 1], lowerer.keeping, lowerer.numbering, run)
        and lowerer.fits(after_ops(ops + uses + more, run))
    }
  } by {
    so_far = after_ops(ops, run)
    ops_in_turn(ops + uses, more, run)
    idle_from(uses, so_far)
    if so_far.has_finished { finished_runs_stay(more, so_far) }
  }
}

spec fn Lowerer.hands_over(
  self,
  ops: [Op],
  names: [Text],
  is_optional: Bool,
  is_to_caller: Bool,
) -> Bool {
  ops.size == names.size and every at, op in ops {
    op is :hand_over(handover)
      and handover.is_optional == is_optional
      and handover.is_to_caller == is_to_caller
      and resource_named(names[at], @numbering) == handover.resource
  }
}

proof fn each_is_given(
  lowerer: Lowerer,
  ops: [Op],
  names: [Text],
  is_optional: Bool,
  is_to_caller: Bool,
  run: Run,
) {
  require not run.has_finished, lowerer.hands_over(ops, names, is_optional, is_to_caller)
  claim after_ops(ops, run) == after_names(names, is_optional, is_to_caller, lowerer.numbering, run)

  if ops.size > 0 {
    each_is_given(
      lowerer,
      ops[..ops.size - 1],
      names[..names.size - 1],
      is_optional,
      is_to_caller,
      run,
    )
  }
}

spec fn Lowerer.means_rounds(self, lowered: Loop, repeat: Repeat) -> Bool {
  lowered.condition == repeat.condition
    and lowered.keeps == @keeping.resources
    and @means(lowered.body, repeat.steps)
}

proof fn lower_rounds(lowerer: Lowerer, lowered: Loop, repeat: Repeat, start: Run, count: Int) {
  spec end = after_rounds(lowered, start, count)

  require lowerer.means_rounds(lowered, repeat), not start.has_finished

  claim end == after_repeats(repeat, lowerer.keeping, lowerer.numbering, start, count)
    and lowerer.fits(end)

  if count > 0 { lower_rounds(lowerer, lowered, repeat, start, count - 1) }
}

proof fn lower_loop(lowerer: Lowerer, inner: Lowerer, lowered: Loop, repeat: Repeat, site: Site) {
  require identical(inner.numbering, lowerer.numbering),
    inner.returns_value == lowerer.returns_value
  require inner.means_rounds(lowered, repeat)
  require lowerer.numbering.indexes.find(repeat.index) == lowered.index
  require inner.keeping == keeping_of(repeat, site.marks(), lowerer.numbering)
  require lowered.indexed
    == lowered.keeps.filter(resource => lowerer.numbering.is_indexed(resource, lowered.index))
  claim lowerer.means_step([:repeat(lowered)], :repeat(repeat), site)

  prove every run: Run {
    if not run.has_finished {
      after_op(:repeat(lowered), run)
          == after_step(:repeat(repeat), site.marks(), lowerer.keeping, lowerer.numbering, run)
        and lowerer.fits(after_op(:repeat(lowered), run))
    }
  } by {
    lower_rounds(
      inner,
      lowered,
      repeat,
      run.after_starting(lowered.index),
      run.history.answers.size,
    )
  }
}
