import sim
import ./paragraphs { Paragraph }

test "paragraphs come out once each, in the order that they were first added" (_seed: Int) {
  var state = State {}, frontier = Frontier(), queue = Deque<Address>(), seen = Set<Address>()
  addresses =
    List.filled_by(1 + Sim.below(200), i => Address { note: "n{i % 7}", paragraph: "{i}" })
  for address in addresses {
    state.paragraphs.insert(address, Paragraph("ann", false, "x"))
  }

  for _ in 0..300 {
    address = addresses[Sim.below(addresses.size)]
    frontier.add(state, address)
    if seen.add(address) { queue.push_back(address) }
    if Sim.below(3) == 0 { expect frontier.pop(state) == queue.pop_front() }
  }

  for address in queue { expect frontier.pop(state) == address }
  expect frontier.pop(state) is none
}
