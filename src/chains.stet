// The cleanup sequences of one procedure. Each is a chain of links, from the newest hold to the
// oldest, and sequences that end in the same way share those links.

import ./holds { Hold }

// The number of a chain's first link, or none if there's nothing to release.
pub type Chain = Int?

// A link is always added after its `next`, so numbers fall along a chain.
pub data Link { hold: Hold, next: Chain }

pub type Chains { pub readonly links: List<Link>, numbers: Map<Link, Int> }

pub fn Chains.new() -> Chains { Chains { links: [], numbers: Map() } }

// Returns the chain that releases these holds, which are listed oldest first.
pub fn Chains.add(edit self, holds: [Hold]) -> Chain {
  var chain: Chain = none
  for hold in holds { chain = @link(Link { hold, next: chain }) }
  chain
}

fn Chains.link(edit self, link: Link) -> Int {
  if @numbers.get(link) is some(number) { return number }
  @numbers[link] = @links.size
  @links.push(link)
  @links.size - 1
}

// Returns a chain's holds in the order that they're released, up to where it meets `end`.
pub fn Chains.holds(self, chain: Chain, end: Chain = none) -> List<Hold> {
  var holds = List<Hold>(), rest = chain
  while rest != end and rest is some(number) {
    holds.push(@links[number].hold)
    rest = @links[number].next
  }

  holds
}

// Returns the longest ending that two chains share.
pub fn Chains.shared_end(self, first: Chain, second: Chain) -> Chain {
  var a = try first, b = try second
  while a != b {
    if a > b { a = try @links[a].next } else { b = try @links[b].next }
  }

  a
}
