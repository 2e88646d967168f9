// What "some path uses a resource after handing it over" means, for claims. Each of these follows
// one resource. `from` and `to` say whether it stands handed over, at the start and at the end.

import ./holds { Resource }
import ./lower { Op }

// Whether some path gets to the end of `ops` without exiting.
pub spec fn can_end(ops: [Op], resource: Resource, from: Bool, to: Bool) -> Bool {
  last = ops.last() else return from == to
  earlier = ops[..ops.size - 1]
  (can_end(earlier, resource, from, false) and can_pass(last, resource, false, to))
    or (can_end(earlier, resource, from, true) and can_pass(last, resource, true, to))
}

pub spec fn can_pass(op: Op, resource: Resource, from: Bool, to: Bool) -> Bool {
  match op {
    :run(_) | :use(_, _) | :repeat(_) => to == from
    :acquire(acquisition) => to == (from and acquisition.release.resource != resource)
    :overwrite(overwritten) => to == (from and overwritten != resource)
    :hand_over(handover) => to == (from or handover.resource == resource)
    :branch(fork) =>
      can_end(fork.then, resource, from, to) or can_end(fork.otherwise, resource, from, to)
    :exit(_) => false
  }
}

// Whether some path uses the resource, or hands it over again, while it stands handed over.
pub spec fn can_misuse(ops: [Op], resource: Resource, from: Bool) -> Bool {
  last = ops.last() else return false
  earlier = ops[..ops.size - 1]
  can_misuse(earlier, resource, from)
    or (can_end(earlier, resource, from, false) and misuses(last, resource, false))
    or (can_end(earlier, resource, from, true) and misuses(last, resource, true))
}

pub spec fn misuses(op: Op, resource: Resource, from: Bool) -> Bool {
  match op {
    :run(_) | :acquire(_) | :overwrite(_) | :repeat(_) | :exit(_) => false
    :use(used, _) => from and used == resource

    // To return a resource "if it's held" does nothing on a path where it isn't.
    :hand_over(handover) => from
      and handover.resource == resource
      and not (handover.is_optional and handover.is_to_caller)
    :branch(fork) =>
      can_misuse(fork.then, resource, from) or can_misuse(fork.otherwise, resource, from)
  }
}
