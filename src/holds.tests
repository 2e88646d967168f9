fn hold(resource: Resource, is_held: Truth = :yes) -> Hold {
  Hold { release: Release { resource, code: 0 }, is_held }
}

test "parting with a resource takes it out, and leaves the rest in order" {
  var holds = List<Hold>()
  for resource in [2, 0, 1] { acquire(edit holds, Release { resource, code: 0 }) }
  part_with(edit holds, 0)
  expect holds == [hold(2), hold(1)]
}

test "branches that agree need no flag" {
  var flags = List<Resource>()
  junction = join([hold(0), hold(1)], [hold(0), hold(1)], edit flags)
  expect junction == Junction { holds: [hold(0), hold(1)], left: [], right: [] }
  expect flags.is_empty()
}

test "only the resource that the branches disagree about gets a flag" {
  var flags = List<Resource>()
  junction = join([hold(0), hold(2)], [hold(0), hold(1), hold(2)], edit flags)
  expect junction.holds == [hold(0), hold(1, :flag(0)), hold(2)]
  expect junction.left == [Assignment { flag: 0, value: :no }]
  expect junction.right == [Assignment { flag: 0, value: :yes }]
  expect flags == [1]
}

test "a resource keeps the flag that it has" {
  var flags: List<Resource> = [7]
  junction = join([], [hold(7, :flag(0))], edit flags)
  expect junction.holds == [hold(7, :flag(0))]
  expect junction.left == [Assignment { flag: 0, value: :no }] and junction.right.is_empty()
}

test "a resource that's out of order gets a place and a flag for each branch" {
  var flags = List<Resource>()
  junction = join([hold(0), hold(1), hold(2)], [hold(1), hold(2), hold(0)], edit flags)
  expect junction.holds == [hold(0, :flag(0)), hold(1), hold(2), hold(0, :flag(1))]
}

test "a flag that both branches read in different places is copied, and not overwritten" {
  var flags: List<Resource> = [0]
  junction = join([hold(0, :flag(0)), hold(1)], [hold(1), hold(0, :flag(0))], edit flags)
  expect junction.holds == [hold(0, :flag(1)), hold(1), hold(0, :flag(2))]
  expect junction.left
    == [Assignment { flag: 1, value: :flag(0) }, Assignment { flag: 2, value: :no }]
}
