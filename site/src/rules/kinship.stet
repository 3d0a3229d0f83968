// Works out which applications are related.
import ./chains { Length, Link, are_joined }

// Each group of related applications is known by one of them, its head. An application that no link
// mentions is its own head.
pub type Kinship { heads: Map<Text, Text> = Map(), followers: Map<Text, List<Text>> = Map() }
  claim every id, head in @heads { @followers.get(head) is some(group) and group.has(id) }

pub fn Kinship.head(self, id: Str) -> Text { @heads.get(id) else id }

pub fn Kinship.new(links: [Link]) -> Kinship {
  // Two applications have the same head exactly when a chain of links joins them.
  claim every a: Text {
    every b: Text {
      (result.head(a) == result.head(b)) == are_joined(links, a, b)
    }
  }

  var kinship = Kinship {}

  // At first each application is alone in its group, joined to itself by an empty chain.
  prove every a: Text { are_joined(links, a, a) }

  for at, link in links {
    // Each link so far has both ends in one group, and no group has two that a chain doesn't join.
    invariant keeps_together(kinship, links[..at]) and has_no_strangers(kinship, links)

    spec before = kinship
    kinship.join(link.later, link.earlier)
    proof join_adds_no_strangers(before, kinship, links, link)
  }

  proof chains_stay_together(kinship, links)
  kinship
}

fn Kinship.join(edit self, a: Str, b: Str) {
  claim is_union(old self, self, a, b)

  (first, second) = (@head(a), @head(b))
  if first == second { return }

  // Moving the smaller group keeps a large family quick to build.
  if @group_size(first) < @group_size(second) {
    @move_group(first, second)
  } else {
    @move_group(second, first)
  }
}

fn Kinship.group_size(self, head: Str) -> Int { @followers.get(head)?.size else 0 }

fn Kinship.move_group(edit self, from: Str, to: Str) {
  claim every id: Text {
    @head(id) == if (old self).head(id) == from { to } else { (old self).head(id) }
  }

  var group: List<Text> = copy @followers.get(from) else []
  group.push(from)
  group.retain(id => @head(id) == from)
  for at, id in group {
    invariant every other: Text {
      @head(other) == if group[..at].has(other) { to } else { (old self).head(other) }
    }

    @heads[id] = to
    @followers.get_or_insert(to, []).push(id)
  }
}

spec fn keeps_together(kinship: Kinship, links: [Link]) -> Bool {
  every link in links { kinship.head(link.later) == kinship.head(link.earlier) }
}

spec fn has_no_strangers(kinship: Kinship, links: [Link]) -> Bool {
  every a: Text {
    every b: Text {
      if kinship.head(a) == kinship.head(b) { are_joined(links, a, b) }
    }
  }
}

// Whether `after` has the groups of `before`, with those of `a` and `b` made into one.
spec fn is_union(before: Kinship, after: Kinship, a: Str, b: Str) -> Bool {
  every x: Text {
    every y: Text {
      (after.head(x) == after.head(y))
        == (before.head(x) == before.head(y)
          or (before.head(x) == before.head(a) and before.head(y) == before.head(b))
          or (before.head(x) == before.head(b) and before.head(y) == before.head(a)))
    }
  }
}

proof fn join_adds_no_strangers(before: Kinship, after: Kinship, links: [Link], link: Link) {
  require links.has(link) and has_no_strangers(before, links)
  require is_union(before, after, link.later, link.earlier)
  claim has_no_strangers(after, links)

  chains.link_joins(links, link)
  prove every x: Text {
    every y: Text {
      if after.head(x) == after.head(y) { are_joined(links, x, y) }
    }
  } by {
    chains.chains_connect(links, x, link.later, link.earlier)
    chains.chains_connect(links, x, link.earlier, link.later)
  }
}

proof fn steps_stay_together(kinship: Kinship, links: [Link], a: Str, b: Str, steps: Int) {
  require keeps_together(kinship, links)
  claim if chains.is_within(links, a, b, steps) { kinship.head(a) == kinship.head(b) }
  decreases max(steps, 0)

  if steps > 0 {
    prove every next: Text {
      if chains.is_within(links, next, b, steps - 1) { kinship.head(next) == kinship.head(b) }
    } by {
      steps_stay_together(kinship, links, next, b, steps - 1)
    }
  }
}

proof fn chains_stay_together(kinship: Kinship, links: [Link]) {
  require keeps_together(kinship, links)
  claim every a: Text {
    every b: Text {
      if are_joined(links, a, b) { kinship.head(a) == kinship.head(b) }
    }
  }

  prove every a: Text {
    every b: Text {
      every length: Length {
        if chains.is_within(links, a, b, length.links) { kinship.head(a) == kinship.head(b) }
      }
    }
  } by {
    steps_stay_together(kinship, links, a, b, length.links)
  }
}
