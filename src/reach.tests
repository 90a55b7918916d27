type SmallNode = Size where it < 6

// The proofs say that no node is missed. This also checks that none is marked without a reason.
fn is_reached(links: [(SmallNode, SmallNode)], roles: [Role], node: Size, steps: Int) -> Bool {
  if roles[node] != :open { return roles[node] == :source }
  steps > 0 and [0, 1, 2, 3, 4, 5].any(from => {
    links.any(link => link.0 == from and link.1 == node)
      and is_reached(links, roles, from, steps - 1)
  })
}

test "`spread` marks just the nodes that a search finds" (
  links: List<(SmallNode, SmallNode)>,
  roles: [Role; 6],
) {
  expected = List.filled_by(6, node => is_reached(links, roles, node, 5))
  expect spread(links.map(((from, to)) => Edge { from, to }), :forward, roles) == expected
  expect spread(links.map(((to, from)) => Edge { from, to }), :backward, roles) == expected
}
