// The terms and lemmas that the proof of `join` uses.

part of holds

// One branch's holds.
spec fn column(rows: [Row], side: Side) -> [Hold] {
  rows
    .map(row => Hold { release: row.release, is_held: row.on(side) })
    .filter(hold => hold.is_held != :no)
}

spec fn has_sound_flags(rows: [Row], side: Side, flag_count: Int) -> Bool {
  every i in 0..rows.size {
    is_known(rows[i].on(side), flag_count) and every j in 0..i {
      rows[i].on(side) is :yes | :no or rows[j].on(side) != rows[i].on(side)
    }
  }
}

// Each hold is already right for this branch, or has a flag that the branch doesn't read.
spec fn can_assign(rows: [Row], side: Side, holds: [Hold]) -> Bool {
  holds.size <= rows.size and every i, hold in holds {
    hold.is_held == rows[i].on(side)
      or (hold.is_held is :flag(_) and every row in rows { row.on(side) != hold.is_held })
  }
}

proof fn same_column(rows: [Row], side: Side, holds: [Hold], assignments: [Assignment]) {
  require holds.size == rows.size
  require every i, hold in holds {
    hold.release == rows[i].release and traced_back(hold.is_held, assignments) == rows[i].on(side)
  }

  claim held_after(assignments, holds) == column(rows, side)
}

proof fn column_flags(rows: [Row], side: Side) {
  claim every flag: Flag {
    has_flag(column(rows, side), flag) == any row in rows { row.on(side) == :flag(flag) }
  }
}
