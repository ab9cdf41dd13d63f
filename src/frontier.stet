// A queue of paragraphs for a breadth-first search, which takes each of them only once.
//
// A search may reach every paragraph when memory is nearly full, so there's no room for all their
// addresses. This keeps their positions in the table, which mustn't change meanwhile.
import ./state { Address, State }

pub type Frontier {
  queue: Deque<u32> = Deque(),
  blocks: Map<Int, Block> = Map(),  // by position / block_size
}

// A run of the table's rows. It has a bit for each that has been added, and the address of the
// first of those, from which the others are found.
type Block { added: u64, first: Address }

const block_size = 64

pub fn Frontier.new() -> Frontier { Frontier {} }

// The paragraph has to exist. This does nothing if it has been added before.
pub fn Frontier.add(edit self, state: State, address: Address) {
  position = state.paragraphs.all().before(address).count()
  offset = position % block_size
  edit block =
    @blocks.get_or_insert_by(position / block_size, () => Block { added: 0, first: address })
  bit = u64(1) << offset
  if (block.added & bit) != 0 { return }

  if offset < block.added.trailing_zeros() { block.first = address }
  block.added |= bit
  @queue.push_back(u32(position))
}

pub fn Frontier.pop(edit self, state: State) -> Address? {
  position = Int(try @queue.pop_front())
  block = @blocks[position / block_size]
  var to_skip = position % block_size - block.added.trailing_zeros()
  for row in state.paragraphs.all().from(block.first) {
    if to_skip == 0 { return row.key() }
    to_skip -= 1
  }

  panic("the table hasn't changed")
}
