type Id = u32 where it < 12

test "blocks have one leader just if a chain of ties joins them" (pairs: List<(Id, Id)>) {
  var ties = Ties.new(12), colors = List.filled_by(12, id => id)
  for (a, b) in pairs {
    ties.tie(a, b)
    colors = colors.map(color => if color == colors[a] { colors[b] } else { color })
  }

  for a in 0..12 {
    for b in 0..12 {
      expect (ties.leader_of(u32(a)) == ties.leader_of(u32(b))) == (colors[a] == colors[b])
    }
  }
}

test "a group that takes in one block at a time keeps its leader" {
  var ties = Ties.new(100)
  ties.tie(50, 51)
  leader = ties.leader_of(50)
  for id in 0..100 { ties.tie(u32(id), 50) }
  expect ties.links.all(link => link == leader)
}
