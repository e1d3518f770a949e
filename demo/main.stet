// Several groups want the same hall, which takes 15 minutes to clear after each.
import bestspans { Item, Rejection }

const turnaround_minutes = 15

data Request { name: Text, start: Int, end: Int, fee: Int, is_promised: Bool = false }

const requests: List<Request> = [
  Request { name: "Yoga", start: at(9, 0), end: at(10, 30), fee: 40 },
  Request { name: "Craft fair", start: at(9, 0), end: at(14, 0), fee: 100 },
  Request { name: "Toddlers", start: at(10, 30), end: at(12, 0), fee: 30 },
  Request { name: "Choir", start: at(11, 0), end: at(13, 0), fee: 75 },
  Request { name: "Wedding", start: at(15, 0), end: at(23, 0), fee: 500 },
  Request { name: "Council", start: at(18, 0), end: at(20, 0), fee: 0, is_promised: true },
]

// Times are minutes since midnight.
fn at(hour: Int, minute: Int) -> Int { hour * 60 + minute }

fn clock(time: Int) -> Text { "{(time / 60).zero_pad(2)}:{(time % 60).zero_pad(2)}" }

fn Request.item(self) -> Item {
  Item { start: @start, end: @end, value: @fee, is_required: @is_promised }
}

fn explain(rejection: Rejection) -> Text {
  blockers = rejection.blockers().map(pick => requests[pick].name).join(" and ")
  reason = if blockers.is_empty() { "would lose money" } else { "clashes with {blockers}" }
  remedy = if rejection.loss is some(loss) { "${loss} more would tie" } else { "no fee would help" }
  "{requests[rejection.item].name} {reason}: {remedy}"
}

fn main() {
  choice = bestspans.choose(requests.map(request => request.item()), gap: turnaround_minutes)
  for pick in choice.picks {
    request = requests[pick]
    Console.print("{clock(request.start)}-{clock(request.end)} {request.name}")
  }

  Console.print("Total: ${choice.total}")
  for rejection in choice.rejected { Console.print(explain(rejection)) }
}
