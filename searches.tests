import ./rows { row }

// Three stops want two rooms at position 2, where the rent is 4. The first two have them.
const stops: List<(Size, Int)> = [(3, 9), (3, 5), (3, 3)]
const rents: List<Gain> = [0, 0, 0, 4]

fn full_plan() -> Plan { Plan { is_taken: [true, true, false], loads: [1, 2, 2] } }

test "room is made by dropping the cheapest stop that may go" {
  (required, loss, is_taken, loads) =
    each((Size(0), 2, [true, false, true], [1, 1, 2]), (Size(1), 6, [false, true, true], [0, 1, 2]))
  venue = Venue(row(stops, required: [required]), 2)
  var plan = full_plan(), search = Search(venue)
  expect search.run(venue, plan, rents, 2, first: 0, limit: 99) == i128(loss)
  search.make_moves(venue, edit plan)
  expect plan.is_taken == is_taken and plan.loads == loads
}

test "a search gives up past its limit, or if the stops in the way have to stay" {
  venue = Venue(row(stops), 2)
  var search = Search(venue)
  expect search.run(venue, full_plan(), rents, 2, first: 0, limit: 1) is none
  expect search.run(venue, full_plan(), rents, 2, first: 0, limit: 2) == 2
  expect search.run(venue, full_plan(), rents, 2, first: 2, limit: 99) is none
}
