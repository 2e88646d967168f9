// The cleanup sequences of one procedure. Each is a chain of links, from the newest hold to the
// oldest, and sequences that end in the same way share those links.

import ./cleanups { Cleanup }

// The number of a chain's first link, or none if there's nothing to release.
pub type Chain = Int?

// A link is always added after its `next`, so numbers fall along a chain.
pub data Link { cleanup: Cleanup, next: Chain }

pub type Chains { pub readonly links: List<Link>, numbers: Map<Link, Int> }
  claim every link, number in @numbers { 0 <= number < @links.size and @links[number] == link }
  claim every number, link in @links { @numbers.get(link) == number }
  claim every number, link in @links {
    if link.next is some(next) { 0 <= next < number }
  }

  // Nothing is written twice: two links that do the same thing are the same link.
  claim every i in 0..@links.size {
    every j in 0..i { @links[i] != @links[j] }
  }

// Whether following the chain runs just these cleanups, from the last to the first.
pub spec fn releases(links: [Link], chain: Chain, cleanups: [Cleanup]) -> Bool {
  newest = cleanups.last() else return chain is none
  number = chain else return false
  0 <= number < links.size
    and links[number].cleanup == newest
    and releases(links, links[number].next, cleanups[..cleanups.size - 1])
}

// A chain's cleanups, oldest first.
pub spec fn chain_cleanups(links: [Link], chain: Chain) -> [Cleanup] {
  number = chain else return []
  if not (0 <= number < links.size) { return [] }
  chain_cleanups(links[..number], links[number].next) + [links[number].cleanup]
}

pub spec fn is_within(chain: Chain, links: [Link]) -> Bool {
  if chain is some(number) { 0 <= number < links.size } else { true }
}

// Whether following the chain comes to `end`. Every chain comes to none.
pub spec fn Chains.reaches(self, chain: Chain, end: Chain) -> Bool {
  decreases max((chain else -1) + 1, 0)

  if chain == end or end is none { return true }
  number = chain else return false
  0 <= number < @links.size and @reaches(@links[number].next, end)
}

pub proof fn first_link(chains: Chains, number: Int) {
  require 0 <= number < chains.links.size
  claim chain_cleanups(chains.links, number)
    == chain_cleanups(chains.links, chains.links[number].next) + [chains.links[number].cleanup]
  claim is_within(chains.links[number].next, chains.links[..number])
}

pub proof fn later_links_change_nothing(
  links: [Link],
  longer: [Link],
  chain: Chain,
  cleanups: [Cleanup],
) {
  require links.is_prefix_of(longer), releases(links, chain, cleanups)
  claim releases(longer, chain, cleanups)
}

pub fn Chains.new() -> Chains { Chains { links: [], numbers: Map() } }

// Returns the chain that runs these cleanups, which are listed oldest first.
pub fn Chains.add(edit self, cleanups: [Cleanup]) -> Chain {
  claim releases(@links, result, cleanups)
  claim chain_cleanups(@links, result) == cleanups and is_within(result, @links)
  claim (old @links).is_prefix_of(@links)

  var chain: Chain = none
  for at, cleanup in cleanups {
    // Each link goes in front of the chain for the older cleanups.
    invariant releases(@links, chain, cleanups[..at])

    spec before = @links
    spec older = chain
    chain = @link(cleanup, chain)
    proof later_links_change_nothing(before, @links, older, cleanups[..at])
  }

  chain
}

fn Chains.link(edit self, cleanup: Cleanup, next: Chain) -> Int {
  proved require is_within(next, @links)
  claim 0 <= result < @links.size and @links[result] == Link { cleanup, next }
  claim (old @links).is_prefix_of(@links)

  // A chain's links are usually added in a row, and comparing is faster than looking up.
  guess = (next else -1) + 1
  if @links.get(guess) is some(found) and found.next == next and found.cleanup == cleanup {
    return guess
  }

  link = Link { cleanup, next }
  if @numbers.get(link) is some(number) { return number }
  @numbers[link] = @links.size
  @links.push(link)
  @links.size - 1
}

// Returns a chain's cleanups in the order that they run, up to where it meets `end`.
pub fn Chains.cleanups(self, chain: Chain, end: Chain = none) -> List<Cleanup> {
  claim if @reaches(chain, end) {
    chain_cleanups(@links, chain) == chain_cleanups(@links, end) + result.reversed()
  }

  var cleanups = List<Cleanup>(), rest = chain
  while rest != end and rest is some(number) {
    invariant chain_cleanups(@links, chain) == chain_cleanups(@links, rest) + cleanups.reversed()

    cleanups.push(@links[number].cleanup)
    rest = @links[number].next
  }

  cleanups
}

// Returns the longest ending that two chains share.
pub fn Chains.shared_end(self, first: Chain, second: Chain) -> Chain {
  claim @reaches(first, result) and @reaches(second, result)

  var a = try first, b = try second
  while a != b {
    invariant every end: Chain {
      if @reaches(a, end) { @reaches(first, end) }
    }

    invariant every end: Chain {
      if @reaches(b, end) { @reaches(second, end) }
    }

    if a > b { a = try @links[a].next } else { b = try @links[b].next }
  }

  a
}
