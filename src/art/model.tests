import ../digging

test "every pocket is well inside the picture, with room for a plug beside it" {
  var rng = random.new(each(0..60))
  shortcuts = each(1, 2, 3)
  tunnels = digging.dig(edit rng, shortcuts + 3, shortcuts) else return
  plan = Plan(edit rng, game.Mound(tunnels, 1, queen: [], garden: []))
  for at, pocket in plan.pockets {
    expect 80.0 < pocket.x < 480.0 and 160.0 < pocket.y < 530.0
    expect plan.pockets[..at].all(other => other.distance(pocket) > 64.0)
  }
}

test "the picture isn't mirrored or upside down, so that clockwise stays clockwise" {
  var rng = random.new(each(0..20))
  shortcuts = each(1, 2, 3)
  tunnels = digging.dig(edit rng, shortcuts + 3, shortcuts) else return
  plan = Plan(edit rng, game.Mound(tunnels, 1, queen: [], garden: []))
  for a, one in tunnels.sites {
    for b, other in tunnels.sites {
      if one.column < other.column { expect plan.pockets[a].x < plan.pockets[b].x }
      if one.row < other.row { expect plan.pockets[a].y < plan.pockets[b].y }
    }
  }
}
