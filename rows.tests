// Makes a row of stops from each one's `next` and value, and the positions of the required ones.
pub fn row(stops: [(Size, Int)], required: [Size] = []) -> List<Stop> {
  List.filled_by(stops.size, at => {
    (next, value) = stops[at]
    Stop { value, next, freedom: if required.has(at) { :required } else { :optional } }
  })
}
