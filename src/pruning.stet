// Leaves out the flags that no cleanup depends on. A disagreement may be settled before any exit,
// as when an optional resource is handed over.

part pruning_proofs

import ./chains { Chain, Chains, Link, chain_cleanups }
import ./cleanups { Cleanup }
import ./holds { Assignment, Flag, Hold, Truth, traced_back }
import ./plan { Action, Rounds }
import ./plan_runs {
  Progress, after_action, after_actions, after_cleanup, after_cleanups, after_planned_rounds, live,
}

// Returns the flags that are still needed.
pub fn prune(edit actions: List<Action>, chains: Chains) -> Set<Flag> {
  claim only_drops(old actions, actions, result)
  claim every link in chains.links { only_tests([link.cleanup], result) }

  needed = needed_flags(actions, chains)
  drop_other_flags(edit actions, needed)
  needed
}

fn needed_flags(actions: [Action], chains: Chains) -> Set<Flag> {
  claim every link in chains.links { only_tests([link.cleanup], result) }
  claim only_reads(actions, result)

  var needed = Set<Flag>()
  for at, link in chains.links {
    invariant every done in chains.links[..at] { only_tests([done.cleanup], needed) }

    _ = add_tested([link.cleanup], edit needed)
  }

  loop {
    invariant every link in chains.links { only_tests([link.cleanup], needed) }

    if not add_needed(actions, edit needed) { return needed }
  }
}

// Adds the flags that a round's end or an early release tests, and those that are copied to one
// that's needed. Returns true if any was new.
fn add_needed(actions: [Action], edit needed: Set<Flag>) -> Bool {
  claim needed.has_all(old needed)
  claim result or (identical(needed, old needed) and only_reads(actions, needed))

  var has_grown = false
  for action in reverse actions {
    match action {
      :run(_) | :start(_) => {}
      :assign(change) => if needed.has(change.flag) and add_flag(change.value, edit needed) {
        has_grown = true
      }
      :release(cleanups) => if add_tested(cleanups, edit needed) { has_grown = true }
      :branch(_, then, otherwise) => {
        if add_needed(then, edit needed) { has_grown = true }
        if add_needed(otherwise, edit needed) { has_grown = true }
      }
      :leave_if(_, ending) => if add_needed(ending.actions, edit needed) { has_grown = true }
      :repeat(rounds) => {
        if add_tested(rounds.own, edit needed) { has_grown = true }
        if add_needed(rounds.actions, edit needed) { has_grown = true }
      }
    }
  }

  has_grown
}

fn add_tested(cleanups: [Cleanup], edit needed: Set<Flag>) -> Bool {
  claim needed.has_all(old needed) and only_tests(cleanups, needed)
  claim result or identical(needed, old needed)

  var has_grown = false
  for at, cleanup in cleanups {
    holds = cleanup.holds()
    for done, hold in holds {
      invariant needed.has_all(old needed) and only_tests(cleanups[..at], needed)
      invariant are_kept(holds[..done], needed)

      if add_flag(hold.is_held, edit needed) { has_grown = true }
    }
  }

  has_grown
}

// Adds the truth's flag, if it has one. Returns true if that was new.
fn add_flag(truth: Truth, edit needed: Set<Flag>) -> Bool {
  :flag(flag) = truth else return false
  if needed.has(flag) { return false }
  needed.add(flag)
  true
}

// allow(deep-input): this goes as deep as the branches that the author has built.
fn drop_other_flags(edit actions: List<Action>, flags: Set<Flag>) {
  proved require only_reads(actions, flags)
  claim terminates
  claim only_drops(old actions, actions, flags)

  actions.retain(action => if action is :assign(it) { flags.has(it.flag) } else { true })
  spec wanted = actions
  for at, edit action in actions {
    // An importer's proof doesn't find this by itself.
    invariant actions.size == wanted.size and every other, original in wanted {
      if other < at {
        only_drops_inside(original, actions[other], flags)
      } else {
        actions[other] == original
      }
    }

    match edit action {
      :run(_) | :assign(_) | :release(_) | :start(_) => {}
      :branch(_, then, otherwise) => {
        drop_other_flags(edit then, flags)
        drop_other_flags(edit otherwise, flags)
      }
      :leave_if(_, ending) => drop_other_flags(edit ending.actions, flags)
      :repeat(rounds) => drop_other_flags(edit rounds.actions, flags)
    }
  }

  proof drop_each(old actions, actions, flags)
}
