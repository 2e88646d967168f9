// Tracks what a procedure holds at one point, over all the paths that reach it.
//
// That's a list of holds, oldest first. Where the paths disagree, a hold depends on a flag, so the
// list and the flags together give each path's own resources, in its own order.

part holds_proofs

// Resources, release texts, flags and indexes are numbered from 0, in the order that they appear.
pub type Resource = Int
pub type Flag = Int
pub type Index = Int

// One resource may be acquired in two ways, and then has two releases, such as fclose and pclose.
// `reads` has the indexes that the release mentions, and `indexes` has those of the loops that it
// was acquired in, outermost first.
pub data Release {
  resource: Resource,
  code: Int,
  reads: List<Index> = [],
  indexes: List<Index> = [],
  span: Span = :single,
}

// A resource that its loop keeps has one hold for `this_round`, while that round is running, and
// one for all the `past_rounds`.
pub type Span = single | this_round | past_rounds

// Returns the index that counts the rounds that this stands for, if it stands for several.
pub fn Release.counter(self) -> Index? {
  if @span == :past_rounds { @indexes.last() } else { none }
}

// The release of `holder` uses `needed`.
pub data Need { holder: Resource, needed: Resource }

pub fn Need.is_among(self, resources: [Resource]) -> Bool {
  resources.has(@holder) and resources.has(@needed)
}

pub type Truth = yes | no | flag(Flag)
pub data Hold { release: Release, is_held: Truth }
pub data Assignment { flag: Flag, value: Truth }

// What's held after two branches meet, and the flags that each has to assign as it ends.
pub data Junction { holds: List<Hold>, left: List<Assignment>, right: List<Assignment> }

// A hold that one or both of two branches have.
data Row { release: Release, left: Truth, right: Truth }
type Side = left | right

fn Row.on(self, side: Side) -> Truth {
  if side == :left { @left } else { @right }
}

// Every hold can be true, and has its own flag if it has one.
pub spec fn is_sound(holds: [Hold], flag_count: Int) -> Bool {
  has_distinct_flags(holds)
    and every hold in holds { hold.is_held != :no and is_known(hold.is_held, flag_count) }
}

pub spec fn is_known(truth: Truth, flag_count: Int) -> Bool {
  if truth is :flag(flag) { flag < flag_count } else { true }
}

pub spec fn has_distinct_flags(holds: [Hold]) -> Bool {
  every i in 0..holds.size {
    every j in 0..i {
      holds[i].is_held == :yes or holds[j].is_held != holds[i].is_held
    }
  }
}

pub spec fn has_flag(holds: [Hold], flag: Flag) -> Bool {
  any hold in holds { hold.is_held == :flag(flag) }
}

// No flag is assigned twice.
pub spec fn are_distinct(assignments: [Assignment]) -> Bool {
  every i in 0..assignments.size {
    every j in 0..i { assignments[j].flag != assignments[i].flag }
  }
}

// The assignments are to flags that the joined list has, and that the branch's own list doesn't.
pub spec fn are_spare(assignments: [Assignment], own: [Hold], joined: [Hold]) -> Bool {
  are_distinct(assignments) and every change in assignments {
    has_flag(joined, change.flag) and not has_flag(own, change.flag)
  }
}

// What a truth comes to once the assignments have run in order, in terms of the flags before them.
pub spec fn traced_back(truth: Truth, assignments: [Assignment]) -> Truth {
  last = assignments.last() else return truth
  earlier = if truth == :flag(last.flag) { last.value } else { truth }
  traced_back(earlier, assignments[..assignments.size - 1])
}

// What's held on the paths that ran these assignments.
pub spec fn held_after(assignments: [Assignment], holds: [Hold]) -> [Hold] {
  holds
    .map(hold => Hold { ..hold, is_held: traced_back(hold.is_held, assignments) })
    .filter(hold => hold.is_held != :no)
}

pub fn acquire(edit holds: List<Hold>, release: Release) {
  claim holds == old holds + [Hold { release, is_held: :yes }]

  holds.push(Hold { release, is_held: :yes })
}

// Takes out a resource that has been handed over or released.
pub fn part_with(edit holds: List<Hold>, resource: Resource) {
  claim holds == (old holds).filter(hold => hold.release.resource != resource)
  claim every count: Int {
    if is_sound(old holds, count) { is_sound(holds, count) }
  }

  holds.retain(hold => hold.release.resource != resource)
}

// Whether the index is that of a loop that's `running`, or of one that a hold was acquired in.
pub fn needs_index(index: Index, running: [Index], holds: [Hold]) -> Bool {
  running.has(index) or holds.any(hold => hold.release.indexes.has(index))
}

// `flags` has the resource that each flag stands for, and gets any new ones.
pub fn join(left: [Hold], right: [Hold], edit flags: List<Resource>) -> Junction {
  proved require is_sound(left, flags.size), is_sound(right, flags.size)

  // Whichever branch ran, and whatever its flags were, the joined list gives just what it held.
  claim held_after(result.left, result.holds) == left
  claim held_after(result.right, result.holds) == right

  // Branches that agree cost nothing.
  claim if left == right {
    flags == old flags and result.left.is_empty() and result.right.is_empty()
  }

  claim is_sound(result.holds, flags.size) and flags.size >= old flags.size
  claim are_spare(result.left, left, result.holds) and are_spare(result.right, right, result.holds)
  claim every flag: Flag {
    if has_flag(result.holds, flag) {
      has_flag(left, flag) or has_flag(right, flag) or old flags.size <= flag < flags.size
    }
  }

  rows = align(left, right)
  holds = merge(rows, edit flags)
  junction = Junction {
    holds,
    left: assignments(rows, :left, holds),
    right: assignments(rows, :right, holds),
  }

  proof same_column(rows, :left, junction.holds, junction.left)
  proof same_column(rows, :right, junction.holds, junction.right)
  proof column_flags(rows, :left)
  proof column_flags(rows, :right)
  junction
}

// Makes a hold of each row, with a flag if the branches disagree about it.
fn merge(rows: [Row], edit flags: List<Resource>) -> List<Hold> {
  proved require has_sound_flags(rows, :left, flags.size), has_sound_flags(rows, :right, flags.size)
  proved require every row in rows { row.left != :no or row.right != :no }
  claim is_sound(result, flags.size) and flags.size >= old flags.size
  claim result.size == rows.size and every i, row in rows { result[i].release == row.release }
  claim can_assign(rows, :left, result) and can_assign(rows, :right, result)
  claim every i, row in rows {
    result[i].is_held == row.left
      or result[i].is_held == row.right
      or (result[i].is_held is :flag(flag) and flag >= old flags.size)
  }

  claim if every row in rows { row.left == row.right } {
    flags == old flags and every i, row in rows { result[i].is_held == row.left }
  }

  (read_by_left, read_by_right) = (truths(rows, :left), truths(rows, :right))
  var holds = List<Hold>()
  for row in rows {
    invariant can_assign(rows, :left, holds) and can_assign(rows, :right, holds)

    var is_held = row.left
    if row.left != row.right and not is_spare(row.left, read_by_right) {
      is_held = if is_spare(row.right, read_by_left) { row.right } else { :flag(flags.size) }
      if is_held != row.right { flags.push(row.release.resource) }
    }

    holds.push(Hold { release: row.release, is_held })
  }

  holds
}

fn truths(rows: [Row], side: Side) -> Set<Truth> {
  claim every truth: Truth {
    result.has(truth) == any row in rows { row.on(side) == truth }
  }

  Set.of(rows.map(row => row.on(side)))
}

// Whether this is a flag that one branch doesn't read, and so may overwrite.
fn is_spare(truth: Truth, read_by_branch: Set<Truth>) -> Bool {
  truth is :flag(_) and not read_by_branch.has(truth)
}

fn assignments(rows: [Row], side: Side, holds: [Hold]) -> List<Assignment> {
  proved require holds.size == rows.size, can_assign(rows, side, holds), has_distinct_flags(holds)
  claim every i, hold in holds { traced_back(hold.is_held, result) == rows[i].on(side) }
  claim if every i, hold in holds { hold.is_held == rows[i].on(side) } { result.is_empty() }
  claim are_distinct(result)
  claim every change in result {
    has_flag(holds, change.flag) and every row in rows { row.on(side) != :flag(change.flag) }
  }

  var needed = List<Assignment>()
  for at, hold in holds {
    // Nothing that the branch reads is overwritten, so the assignments can't disturb one another.
    invariant every row in rows { traced_back(row.on(side), needed) == row.on(side) }
    invariant every change in needed {
      any i in 0..at { holds[i].is_held == :flag(change.flag) }
    }

    value = rows[at].on(side)
    if hold.is_held != value and hold.is_held is :flag(flag) {
      needed.push(Assignment { flag, value })
    }
  }

  needed
}

// Pairs up the holds that both branches have, and keeps each branch's order. If the orders
// conflict, a resource gets one row for each branch.
fn align(left: [Hold], right: [Hold]) -> List<Row> {
  proved require every hold in left { hold.is_held != :no }
  proved require every hold in right { hold.is_held != :no }
  claim column(result, :left) == left and column(result, :right) == right
  claim every row in result { row.left != :no or row.right != :no }
  claim if left == right {
    every row in result { row.left == row.right }
  }

  var rows = List<Row>(), l: Size = 0, r: Size = 0
  while l < left.size or r < right.size {
    invariant column(rows, :left) == left[..l] and column(rows, :right) == right[..r]
    invariant if left == right {
      l == r and every row in rows { row.left == row.right }
    }

    decreases left.size - l + right.size - r

    if l < left.size and r < right.size and left[l].release == right[r].release {
      rows.push(Row { release: left[l].release, left: left[l].is_held, right: right[r].is_held })
      l += 1
      r += 1
    } else if r == right.size or (l < left.size and goes_alone(left[l..], right[r..])) {
      rows.push(Row { release: left[l].release, left: left[l].is_held, right: :no })
      l += 1
    } else {
      rows.push(Row { release: right[r].release, left: :no, right: right[r].is_held })
      r += 1
    }
  }

  rows
}

// The two lists begin differently, so one has to give up on pairing its first hold. Returns true if
// that's the left one, because its partner is missing or is the further away.
fn goes_alone(left: [Hold], right: [Hold]) -> Bool {
  require not left.is_empty() and not right.is_empty()

  distance = right.find_where(hold => hold.release == left[0].release) else return true

  // What a loop keeps can't have a flag at the round's end, so it's the other hold that gives way.
  if left[0].release.span == :this_round { return false }
  reach = if right[0].release.span == :this_round { left.size } else { distance + 1 }
  left.first_items(reach).any(hold => hold.release == right[0].release)
}
