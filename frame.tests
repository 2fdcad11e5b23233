data Placed {}

Placed is Costs {
  fn first_state(self, position: F64) -> F64 { position }
  fn next_state(self, _last: F64, position: F64, _missed: Size) -> F64 { position }
  fn start_cost(self, _position: F64) -> F64? { none }
  fn continue_cost(self, _last: F64, _position: F64, _missed: Size) -> F64? { none }
  fn miss_cost(self, _last: F64, _missed: Size) -> F64 { 0.0 }
  fn end_cost(self, _last: F64) -> F64 { 0.0 }
  fn noise_cost(self, _position: F64) -> F64 { 0.0 }
  fn position(self, position: F64) -> F64 { position }
}

const odd_numbers = [-F64.infinity(), -1.0, -0.0, 0.0, 2.0, F64.infinity()]

test "a range has both of its ends, and nothing if it's backwards" {
  positions = [2.0, 0.0, F64.infinity(), -0.0, 2.0, -1.0, -F64.infinity(), 1.0]
  (low, high) = (each(odd_numbers), each(odd_numbers))
  found = prepare(Placed {}, 0, positions).between(low, high).map(place => Int(place.index))
  expect found.sorted() == List.filled_by(8, at => at).filter(at => low <= positions[at] <= high)
}
