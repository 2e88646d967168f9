// A procedure's body once it's laid out, in no particular syntax. It's a flat list, since nested
// blocks go a level deeper for each step that can fail. Only a loop has lines inside it.

part tidy_proofs

import ./chains { Chains }
import ./cleanups { Cleanup }
import ./holds { Assignment, Index }
import ./labeled
import ./layout_proofs {
  Layout, does, is_before_cleanup, lay_branch, lay_early_exit, lay_in_turn, lay_loop, lay_release,
}
import ./line_runs { Machine, after_line, after_lines, body_outcome, then_line }
import ./nested
import ./plan { Action, Condition, Exit }
import ./runs { History }

// Nested blocks have no jumps. Labeled exits jump to the cleanup, which is at the end.
pub type Style = nested | labeled

// A label is the number of the link that it comes before.
pub type Line =
  | code(Text)
  | assign(Assignment)
  | open_if(Condition)
  | otherwise
  | close
  | release(Cleanup)
  // A `release` step that no path has anything for. It has no text, but its arm doesn't count as
  // empty, and so is still written.
  | idle
  | save_result(Text)
  | return_saved
  | return_now(Text?)
  | jump(Int)
  | label(Int)
  | start(Index)
  // While the condition is true, this runs the lines and adds one to the index.
  | repeat(Index, Text, List<Line>)

// Lays out actions as they come. The style says how each early exit leaves.
pub fn in_sequence(actions: [Action], style: Style, chains: Chains, may_share: Bool) -> List<Line> {
  spec layout = Layout { style, links: chains.links }

  claim does(result, none, actions, none, layout)

  var lines = List<Line>()
  for at, action in actions {
    // The lines so far do what the actions so far do.
    invariant does(lines, none, actions[..at], none, layout)

    spec before = lines
    match action {
      :run(code) => lines.push(:code(code))
      :assign(assignment) => lines.push(:assign(assignment))
      :release(cleanups) => {
        releases: List<Line> = if cleanups.is_empty() { [:idle] } else { releasing(cleanups) }
        proof lay_release(releases, cleanups, layout)
        lines.append(releases)
      }
      :branch(condition, then, otherwise) => {
        first = in_sequence(then, style, chains, may_share)
        second = in_sequence(otherwise, style, chains, may_share)
        proof lay_branch(action, first, second, layout)
        lines.push(:open_if(condition))
        lines.append(first)
        lines.push(:otherwise)
        lines.append(second)
        lines.push(:close)
      }
      :leave_if(condition, ending) => {
        arm = match style {
          :nested => nested.finished(ending, chains, may_share)
          :labeled => labeled.ending(ending, chains)
        }

        proof lay_early_exit(condition, ending, arm, layout)
        lines.push(:open_if(condition))
        lines.append(arm)
        lines.push(:close)
      }
      :start(index) => lines.push(:start(index))
      :repeat(rounds) => {
        body = in_sequence(rounds.actions, style, chains, may_share)
        spec plain = body
        round = without_empty_arms(body + releasing(rounds.own))
        proof lay_loop(round, plain, rounds, layout)
        lines.push(:repeat(rounds.index, rounds.condition, round))
      }
    }

    proof lay_in_turn(before, actions[..at], lines[before.size..], none, [action], none, layout)
  }

  lines
}

// The cleanups are listed oldest first, and are run newest first.
fn releasing(cleanups: [Cleanup]) -> List<Line> {
  cleanups.reversed().map(cleanup => Line.release(cleanup))
}

// The value is worked out before the cleanup, since it may read what's about to be released.
pub fn before_cleanup(exit: Exit) -> List<Line> {
  claim is_before_cleanup(result, exit)

  if exit.cleanup is none { return [:return_now(exit.value)] }
  if exit.value is some(value) { [:save_result(value)] } else { [] }
}

// Leaves out empty arms, and a last return that has no value.
pub fn tidied(body: [Line], returns_nothing: Bool) -> List<Line> {
  claim every history: History {
    if body_outcome(body, false, history) is some(outcome)
        and (outcome.value is none or not returns_nothing) {
      body_outcome(result, returns_nothing, history) == outcome
    }
  }

  var tidy = without_empty_arms(body)
  if returns_nothing and tidy.last() is some(:return_saved | :return_now(_)) { _ = tidy.pop() }
  tidy
}

fn without_empty_arms(body: [Line]) -> List<Line> {
  claim every start: Machine {
    if is_sane(start) { after_lines(result, start) == after_lines(body, start) }
  }

  var tidy = List<Line>()
  for index, line in body {
    // The lines that are kept so far do what the body's lines so far do.
    invariant is_tidied(body, index, tidy)

    spec before = tidy
    if line is :otherwise and body[index + 1] is :close { continue }

    if line is :otherwise and tidy.last() is some(:open_if(condition)) {
      tidy[tidy.size - 1] = :open_if(condition.negated())
    } else {
      tidy.push(line)
    }

    proof tidy_next(body, index, before, tidy)
  }

  tidy
}
