// What it means for a chain of links to join two applications. Only proofs use this.

pub data Link { later: Text, earlier: Text }

pub spec data Length { links: Int }

// Whether at most `steps` links, each followed in either direction, lead from `a` to `b`.
pub spec fn is_within(links: [Link], a: Str, b: Str, steps: Int) -> Bool {
  decreases max(steps, 0)

  if a == b { return true }
  if steps <= 0 { return false }
  any link in links {
    (link.later == a and is_within(links, link.earlier, b, steps - 1))
      or (link.earlier == a and is_within(links, link.later, b, steps - 1))
  }
}

pub spec fn are_joined(links: [Link], a: Str, b: Str) -> Bool {
  any length: Length { length.links >= 0 and is_within(links, a, b, length.links) }
}

pub proof fn chain_joins(links: [Link], a: Str, b: Str, length: Length) {
  require length.links >= 0 and is_within(links, a, b, length.links)
  claim are_joined(links, a, b)
}

pub proof fn link_joins(links: [Link], link: Link) {
  require links.has(link)
  claim are_joined(links, link.later, link.earlier) and are_joined(links, link.earlier, link.later)

  chain_joins(links, link.later, link.earlier, Length { links: 1 })
  chain_joins(links, link.earlier, link.later, Length { links: 1 })
}

proof fn more_steps_do(links: [Link], a: Str, b: Str, steps: Int, more: Int) {
  require steps <= more
  claim if is_within(links, a, b, steps) { is_within(links, a, b, more) }
  decreases max(steps, 0)

  if steps > 0 {
    prove every next: Text {
      if is_within(links, next, b, steps - 1) { is_within(links, next, b, more - 1) }
    } by {
      more_steps_do(links, next, b, steps - 1, more - 1)
    }
  }
}

proof fn steps_add_up(links: [Link], a: Str, b: Str, c: Str, first: Int, second: Int) {
  require first >= 0 and second >= 0 and is_within(links, b, c, second)
  claim if is_within(links, a, b, first) { is_within(links, a, c, first + second) }
  decreases first

  more_steps_do(links, b, c, second, first + second)
  if first > 0 {
    prove every next: Text {
      if is_within(links, next, b, first - 1) { is_within(links, next, c, first - 1 + second) }
    } by {
      steps_add_up(links, next, b, c, first - 1, second)
    }
  }
}

pub proof fn chains_connect(links: [Link], a: Str, b: Str, c: Str) {
  claim if are_joined(links, a, b) and are_joined(links, b, c) { are_joined(links, a, c) }

  prove every first: Length {
    every second: Length {
      if first.links >= 0
          and second.links >= 0
          and is_within(links, a, b, first.links)
          and is_within(links, b, c, second.links) {
        are_joined(links, a, c)
      }
    }
  } by {
    steps_add_up(links, a, b, c, first.links, second.links)
  }
}
