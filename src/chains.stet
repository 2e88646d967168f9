// The cleanup sequences of one procedure. Each is a chain of links, from the newest hold to the
// oldest, and sequences that end in the same way share those links.

import ./holds { Hold }

// The number of a chain's first link, or none if there's nothing to release.
pub type Chain = Int?

// A link is always added after its `next`, so numbers fall along a chain.
pub data Link { hold: Hold, next: Chain }

pub type Chains { pub readonly links: List<Link>, numbers: Map<Link, Int> }
  claim every link, number in @numbers { 0 <= number < @links.size and @links[number] == link }
  claim every number, link in @links { @numbers.get(link) == number }
  claim every number, link in @links {
    if link.next is some(next) { 0 <= next < number }
  }

  // Nothing is written twice: two links that do the same thing are the same link.
  claim every i in 0..@links.size {
    every j in 0..i { @links[i] != @links[j] }
  }

// Whether following the chain releases just these holds, from the last to the first.
pub spec fn releases(links: [Link], chain: Chain, holds: [Hold]) -> Bool {
  newest = holds.last() else return chain is none
  number = chain else return false
  0 <= number < links.size
    and links[number].hold == newest
    and releases(links, links[number].next, holds[..holds.size - 1])
}

// A chain's holds, oldest first.
pub spec fn chain_holds(links: [Link], chain: Chain) -> [Hold] {
  number = chain else return []
  if not (0 <= number < links.size) { return [] }
  chain_holds(links[..number], links[number].next) + [links[number].hold]
}

pub spec fn is_within(chain: Chain, links: [Link]) -> Bool {
  if chain is some(number) { 0 <= number < links.size } else { true }
}

// Whether following the chain comes to `end`. Every chain comes to none.
pub spec fn Chains.reaches(self, chain: Chain, end: Chain) -> Bool {
  decreases max((chain else -1) + 1, 0)

  if chain == end or end is none { return true }
  number = chain else return false
  0 <= number < @links.size and @reaches(@links[number].next, end)
}

pub proof fn chain_stays(links: [Link], longer: [Link], chain: Chain) {
  require links.is_prefix_of(longer), is_within(chain, links)
  claim chain_holds(longer, chain) == chain_holds(links, chain)
}

pub proof fn first_link(chains: Chains, number: Int) {
  require 0 <= number < chains.links.size
  claim chain_holds(chains.links, number)
    == chain_holds(chains.links, chains.links[number].next) + [chains.links[number].hold]
  claim is_within(chains.links[number].next, chains.links[..number])
}

pub proof fn later_links_change_nothing(
  links: [Link],
  longer: [Link],
  chain: Chain,
  holds: [Hold],
) {
  require links.is_prefix_of(longer), releases(links, chain, holds)
  claim releases(longer, chain, holds)
}

pub fn Chains.new() -> Chains { Chains { links: [], numbers: Map() } }

// Returns the chain that releases these holds, which are listed oldest first.
pub fn Chains.add(edit self, holds: [Hold]) -> Chain {
  claim releases(@links, result, holds)
  claim chain_holds(@links, result) == holds and is_within(result, @links)
  claim (old @links).is_prefix_of(@links)

  var chain: Chain = none
  for at, hold in holds {
    // Each link goes in front of the chain for the older holds.
    invariant releases(@links, chain, holds[..at])

    spec before = @links
    spec older = chain
    chain = @link(Link { hold, next: chain })
    proof later_links_change_nothing(before, @links, older, holds[..at])
  }

  chain
}

fn Chains.link(edit self, link: Link) -> Int {
  proved require if link.next is some(next) { 0 <= next < @links.size }
  claim 0 <= result < @links.size and @links[result] == link
  claim (old @links).is_prefix_of(@links)

  if @numbers.get(link) is some(number) { return number }
  @numbers[link] = @links.size
  @links.push(link)
  @links.size - 1
}

// Returns a chain's holds in the order that they're released, up to where it meets `end`.
pub fn Chains.holds(self, chain: Chain, end: Chain = none) -> List<Hold> {
  claim if @reaches(chain, end) {
    chain_holds(@links, chain) == chain_holds(@links, end) + result.reversed()
  }

  var holds = List<Hold>(), rest = chain
  while rest != end and rest is some(number) {
    invariant chain_holds(@links, chain) == chain_holds(@links, rest) + holds.reversed()

    holds.push(@links[number].hold)
    rest = @links[number].next
  }

  holds
}

// Returns the longest ending that two chains share.
pub fn Chains.shared_end(self, first: Chain, second: Chain) -> Chain {
  claim @reaches(first, result) and @reaches(second, result)

  var a = try first, b = try second
  while a != b {
    invariant every end: Chain {
      if @reaches(a, end) { @reaches(first, end) }
    }

    invariant every end: Chain {
      if @reaches(b, end) { @reaches(second, end) }
    }

    if a > b { a = try @links[a].next } else { b = try @links[b].next }
  }

  a
}
