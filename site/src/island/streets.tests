import ../rules/routes { Routes }

test "each layout that has lanes connects everyone, by four bridges" {
  isle = Island()
  var rng = random.new(1)
  layout: Layout = each(Layout.old_town, Layout.maze, Layout.paved)
  laid = lay_out(layout, isle, edit rng)
  expect Routes.grow(laid, isle.king).nodes.all(node => node.root == isle.king)
  expect laid.all().count(lane => isle.is_bridge(lane)) == 4
  expect (laid.all().size == isle.population() - 1) == (layout != :paved)
}
