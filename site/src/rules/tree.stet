// Lays a family out on a grid, with each filing to the right of the applications that it links to.
import graph { Graph }
import ./family { Family }
import ./filing { Filing }
import ./numbers { Number }

// `filing` is none for an application that's linked to, but isn't in the records.
pub data Node { number: Number, filing: Filing?, column: Int = 0, row: Int = 0 }

// The ends are positions in the tree's `nodes`.
pub data Edge { earlier: Int, later: Int }

pub data Tree { nodes: List<Node>, edges: List<Edge> }

pub fn Tree.new(family: Family) -> Tree {
  nodes = nodes_of(family)
  var tree = Tree { edges: edges_of(nodes), nodes }
  order = tree.ancestors_first()
  branches = tree.set_columns(order)
  tree.set_rows(order, branches)
  tree
}

pub fn Tree.columns(self) -> Int { (@nodes.map(node => node.column).max() else 0) + 1 }

pub fn Tree.rows(self) -> Int { (@nodes.map(node => node.row).max() else 0) + 1 }

fn nodes_of(family: Family) -> List<Node> {
  recorded = family.filings.map(filing => Node { number: filing.number, filing })
  recorded + family.unrecorded().map(number => Node { number, filing: none })
}

fn edges_of(nodes: [Node]) -> List<Edge> {
  var edges = List<Edge>()
  for later, node in nodes {
    filing = node.filing else continue
    for number in filing.earlier {
      earlier = nodes.find_where(it => it.number.id == number.id) else panic("each link has a node")
      if earlier != later { edges.push(Edge { earlier, later }) }
    }
  }

  edges
}

// If faulty records link in a loop, one of its links is left pointing backward.
fn Tree.ancestors_first(self) -> List<Int> {
  links = Graph.from_edges(@nodes.size, @edges.map(edge => (edge.later, edge.earlier)))
    else panic("each edge joins two nodes")
  links.postorder(List.filled_by(@nodes.size, at => Int(at))).map(at => Int(at))
}

// Hangs each node from the furthest right of its earlier ones, and returns what hangs from each.
fn Tree.set_columns(edit self, order: [Int]) -> List<List<Int>> {
  var branches = List.filled(@nodes.size, List<Int>()), placed = Set<Int>()
  for at in order {
    links = @edges.filter(edge => edge.later == at and placed.has(edge.earlier))
    if links.max_by(edge => @nodes[edge.earlier].column) is some(link) {
      @nodes[at].column = @nodes[link.earlier].column + 1
      branches[link.earlier].push(at)
    }

    placed.add(at)
  }

  branches
}

// Gives each branch a band of rows to itself, and puts its node in the middle of that.
fn Tree.set_rows(edit self, order: [Int], branches: [List<Int>]) {
  var heights = List.filled(@nodes.size, 1)
  for at in order.reversed() {
    heights[at] = max(1, branches[at].sum(child => heights[child]))
  }

  var tops = List.filled(@nodes.size, 0), free_row = 0
  for at in order {
    if @nodes[at].column == 0 {
      tops[at] = free_row
      free_row += heights[at]
    }

    @nodes[at].row = tops[at] + (heights[at] - 1) / 2
    var top = tops[at]
    for child in branches[at] {
      tops[child] = top
      top += heights[child]
    }
  }
}
