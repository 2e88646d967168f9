// Tracks what a procedure holds at one point, over all the paths that reach it.
//
// That's a list of holds, oldest first. Where the paths disagree, a hold depends on a flag, so the
// list and the flags together give each path's own resources, in its own order.

// Resources, release texts and flags are numbered from 0, in the order that they appear.
pub type Resource = Int
pub type Flag = Int

// One resource may be acquired in two ways, and then has two releases, such as fclose and pclose.
pub data Release { resource: Resource, code: Int }

pub type Truth = yes | no | flag(Flag)
pub data Hold { release: Release, is_held: Truth }
pub data Assignment { flag: Flag, value: Truth }

// What's held after two branches meet, and the flags that each has to assign as it ends.
pub data Junction { holds: List<Hold>, left: List<Assignment>, right: List<Assignment> }

// A hold that one or both of two branches have.
data Row { release: Release, left: Truth, right: Truth }

pub fn acquire(edit holds: List<Hold>, release: Release) {
  holds.push(Hold { release, is_held: :yes })
}

pub fn hand_over(edit holds: List<Hold>, resource: Resource) {
  holds.retain(hold => hold.release.resource != resource)
}

// `flags` has the resource that each flag stands for, and gets any new ones.
pub fn join(left: [Hold], right: [Hold], edit flags: List<Resource>) -> Junction {
  var junction = Junction { holds: [], left: [], right: [] }
  for row in align(left, right) {
    var is_held = row.left
    if row.left != row.right {
      flag = own_flag(row.left, right) else own_flag(row.right, left) else {
        flags.push(row.release.resource)
        flags.size - 1
      }

      is_held = :flag(flag)
      if row.left != is_held { junction.left.push(Assignment { flag, value: row.left }) }
      if row.right != is_held { junction.right.push(Assignment { flag, value: row.right }) }
    }

    junction.holds.push(Hold { release: row.release, is_held })
  }

  junction
}

// Returns a hold's flag if it can stay in use, which means that the other branch may overwrite it.
fn own_flag(is_held: Truth, other_branch: [Hold]) -> Flag? {
  :flag(flag) = is_held else return none
  if other_branch.any(hold => hold.is_held == is_held) { none } else { flag }
}

// Pairs up the holds that both branches have, and keeps each branch's order. If the orders
// conflict, a resource gets one row for each branch.
fn align(left: [Hold], right: [Hold]) -> List<Row> {
  var rows = List<Row>(), l: Size = 0, r: Size = 0
  while l < left.size or r < right.size {
    decreases left.size - l + right.size - r

    if l < left.size and r < right.size and left[l].release == right[r].release {
      rows.push(Row { release: left[l].release, left: left[l].is_held, right: right[r].is_held })
      l += 1
      r += 1
    } else if r == right.size or (l < left.size and goes_alone(left[l..], right[r..])) {
      rows.push(Row { release: left[l].release, left: left[l].is_held, right: :no })
      l += 1
    } else {
      rows.push(Row { release: right[r].release, left: :no, right: right[r].is_held })
      r += 1
    }
  }

  rows
}

// The two lists begin differently, so one has to give up on pairing its first hold. Returns true if
// that's the left one, because its partner is missing or is the further away.
fn goes_alone(left: [Hold], right: [Hold]) -> Bool {
  require not left.is_empty() and not right.is_empty()

  distance = right.find_where(hold => hold.release == left[0].release) else return true
  left.first_items(distance + 1).any(hold => hold.release == right[0].release)
}
