// A queue of nodes, which one can join or not without a branch.
import ./regions { Node }

// The slots are a ring, whose size is a power of two. The counts wrap.
pub type Line { slots: List<Node>, pub readonly served: u32 = 0, pub readonly joined: u32 = 0 }
  where slots.size > 0

// At most `most` nodes may wait at once.
pub fn Line.new(most: Size) -> Line { Line { slots: List.filled(1 << most.bit_width(), Node(0)) } }

pub inline fn Line.join_if(edit self, is_joining: Bool, node: Node) {
  @slots[Int(@joined) & (@slots.size - 1)] = node
  @joined +%= u32(is_joining)
}

pub inline fn Line.serve(edit self) -> Node? {
  node = try @peek(0)
  @served +%= 1
  node
}

pub inline fn Line.peek(self, ahead: u32) -> Node? {
  if ahead < @joined -% @served { @slots[Int(@served +% ahead) & (@slots.size - 1)] } else { none }
}

// All who have joined, if that's no more than may wait at once.
pub fn Line.all(self) -> [Node] { @slots[..@joined] }

pub fn Line.clear(edit self) { (@served, @joined) = (0, 0) }
