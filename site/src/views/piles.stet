// Stacks the open cases as dots, in one pile for each station.
import ../rules/whereabouts { Mark, Spot, Station }

pub const station_width = 200.0
pub const pile_width = 172.0
pub const pile_height = 150.0
const fewest_columns = 15

// `height` is measured up from the foot of the pile.
pub data Dot { key id: Int, station: Station, mark: Mark, x: F64, height: F64, radius: F64 }

pub fn center_of(station: Station) -> F64 { (F64(Int(station)) + 0.5) * station_width }

// The dots stay in the order of their ids, so that the page can slide each one to its new place.
pub fn stack(spots: [Spot]) -> List<Dot> {
  tallest = Station.all.map(station => spots.count(spot => spot.station == station)).max() else 0
  columns = columns_for(tallest)
  pitch = pile_width / F64(columns)
  var sizes = List.filled(Station.all.size, 0), dots = List<Dot>()
  for spot in spots.sorted_by(spot => Int(spot.mark)) {
    place = sizes[Int(spot.station)]
    sizes[Int(spot.station)] += 1
    x = center_of(spot.station) - pile_width / 2.0 + (F64(place % columns) + 0.5) * pitch
    height = (F64(place / columns) + 0.5) * pitch
    dots.push(Dot {
      id: spot.id,
      station: spot.station,
      mark: spot.mark,
      x,
      height,
      radius: pitch * 0.42,
    })
  }

  dots.sorted_by(dot => dot.id)
}

// All the dots shrink together until the tallest pile fits.
fn columns_for(count: Int) -> Int {
  var columns = fewest_columns
  while F64(count.ceil_div(columns)) * pile_width / F64(columns) > pile_height { columns += 1 }
  columns
}

test "every dot has a place of its own inside its pile" {
  count = each(0, 1, 195, 196, 2000)
  dots = stack(List.filled_by(count, id => Spot { id, station: :post, mark: :fresh }))
  expect Set.of(dots.map(dot => "{dot.x} {dot.height}")).size == count
  expect dots.all(dot => 414.0 < dot.x < 586.0 and 0.0 < dot.height < pile_height)
}

test "each dot is over its own station" {
  dots = stack(Station.all.map(station => Spot { id: Int(station), station, mark: :fresh }))
  expect dots.map(dot => (dot.x / station_width).floor()) == [0.0, 1.0, 2.0, 3.0, 4.0]
}
