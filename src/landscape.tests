import ./landmarks { hilltops }

test "a seed always makes the same ground, and another seed makes other ground" {
  expect generate(1) == generate(1)
  expect generate(1) != generate(2)
}

test "the hilltops are the tops of hills, and every landmark can be reached on foot" {
  made = generate(u64(each(0..20)))
  for hilltop in hilltops {
    top = made.site(hilltop).cell()
    expect top.neighbours().all(cell => made.terrain.height(cell) <= made.terrain.height(top))
  }

  land = reachable_from(made.terrain, made.site(:crown_hill).cell())
  for i, site in made.sites {
    expect land.has(site.cell()) and made.terrain.height(site.cell()) > 0
    expect not made.sites[..i].any(other => other.is_within(300, site))
  }
}

test "a lake or a cliff cuts land off" {
  barrier: u16 = each(0, 23)
  terrain = Terrain(cell => if cell.column == 10 { barrier } else { 10 })
  expect reachable_from(terrain, Cell { column: 0, row: 0 }).size == 10 * cells_across
}
