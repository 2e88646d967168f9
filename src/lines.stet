// A procedure's body once it's laid out, in no particular syntax. It's a flat list, since nested
// blocks go a level deeper for each step that can fail.

import ./holds { Assignment, Hold }
import ./plan { Action, Condition, Ending, Exit }

// A label is the number of the link that it comes before.
pub type Line =
  | code(Text)
  | assign(Assignment)
  | open_if(Condition)
  | otherwise
  | close
  | release(Hold)
  | save_result(Text)
  | return_saved
  | return_now(Text?)
  | jump(Int)
  | label(Int)

// Lays out actions as they come. `leave` lays out each way of leaving early.
pub fn in_sequence(actions: [Action], leave: fn(Ending) -> List<Line>) -> List<Line> {
  var lines = List<Line>()
  for action in actions {
    match action {
      :run(code) => lines.push(:code(code))
      :assign(assignment) => lines.push(:assign(assignment))
      :branch(condition, then, otherwise) => {
        lines.push(:open_if(condition))
        lines.append(in_sequence(then, leave))
        lines.push(:otherwise)
        lines.append(in_sequence(otherwise, leave))
        lines.push(:close)
      }
      :leave_if(condition, ending) => {
        lines.push(:open_if(condition))
        lines.append(leave(ending))
        lines.push(:close)
      }
    }
  }

  lines
}

// The value is worked out before the cleanup, since it may read what's about to be released.
pub fn before_cleanup(exit: Exit) -> List<Line> {
  if exit.cleanup is none { return [:return_now(exit.value)] }
  if exit.value is some(value) { [:save_result(value)] } else { [] }
}
