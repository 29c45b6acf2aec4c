test "nodes are served in order, even when the line is full and has wrapped" {
  most = each(1, 3, 4)
  var line = Line.new(most)
  for round in 0..5 {
    for at in 0..most {
      line.join_if(true, Node(round + at))
      line.join_if(false, 99)
    }

    for at in 0..most { expect line.serve() == Node(round + at) }
    expect line.serve() is none
  }
}
