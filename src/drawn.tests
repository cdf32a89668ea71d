// Draws shipments for the tests that compare the planner with a slow search.
import sim
import ./cargo { Container, Length }
import ./samples { sample }

// What a test's shipments are like. A destination that's listed twice is twice as likely.
pub data Traffic {
  destinations: List<Text>,
  long_one_in: Int,
  lightest: Int = 1,  // in tonnes
  heaviest: Int = 12,
}

// The containers of one shipment, of which there can be up to 10.
pub fn Traffic.any_shipment(self, id: Int, size: Size) -> List<Container> {
  to = sim.one_of(@destinations)
  List.filled_by(size, i => {
    length: Length = if Sim.below(@long_one_in) == 0 { :long } else { :short }
    sample(10 * id + i, length, @lightest + Sim.below(@heaviest - @lightest + 1), "{id}", to)
  })
}

// The containers of this many shipments, oldest first.
pub fn Traffic.any_cargo(self, count: Size, any_size: fn() -> Size) -> List<Container> {
  List.filled_by(count, id => @any_shipment(id, any_size())).flat_map(it => it)
}
