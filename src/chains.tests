import ./holds { Hold, Release }

fn holds_of(resources: [Int]) -> List<Cleanup> {
  resources.map(resource => Cleanup.release(Hold {
    release: Release { resource, code: 0 },
    is_held: :yes,
  }))
}

test "a chain runs from the newest hold to the oldest" {
  var chains = Chains.new()
  chain = chains.add(holds_of([0, 1, 2]))
  expect chains.cleanups(chain) == holds_of([2, 1, 0])
  expect chains.add([]) is none
}

test "chains share the links that they end with, and no others" {
  var chains = Chains.new()
  first = chains.add(holds_of([0, 1, 2]))
  second = chains.add(holds_of([0, 1, 3]))
  without_oldest = chains.add(holds_of([1, 2]))
  expect chains.add(holds_of([0, 1, 2])) == first
  expect chains.links.size == 6

  end = chains.shared_end(first, second)
  expect chains.cleanups(end) == holds_of([1, 0])
  expect chains.cleanups(second, end) == holds_of([3])
  expect chains.shared_end(first, without_oldest) is none
  expect chains.shared_end(first, none) is none
}
