import ./sketch

const corner = """
  +-+>+-~
  N | |
  +-+-P
    |
    +
  """

fn car_at(x: Int, y: Int, heading: Heading, status: Status = :driving) -> Car {
  Car { spot: Spot { x, y }, heading, status }
}

test "a sketch gives the town's size, and its cars with the lead first" {
  drawn = sketch.read(corner)
  expect (drawn.town.width, drawn.town.height, drawn.town.streets.size) == (4, 3, 9)
  expect drawn.cars == [car_at(0, 0, :north), car_at(2, 0, :east)]
}

test "left and right are the driver's own" {
  town = sketch.read(corner).town
  expect town.obey(car_at(1, 0, :north), :right) == car_at(2, 0, :east)
  expect town.obey(car_at(1, 1, :south), :right) == car_at(0, 1, :west)
}

test "a car waits when the turn isn't there" {
  town = sketch.read(corner).town
  expect town.obey(car_at(0, 0, :north), each(Turn.left, Turn.straight)) == car_at(0, 0, :north)
}

test "a slipway floats a car and the picnic parks it, and then neither listens" {
  town = sketch.read(corner).town
  afloat = town.obey(car_at(2, 0, :east), :straight)
  parked = town.obey(car_at(2, 0, :east), :right)
  expect afloat == car_at(3, 0, :east, status: :afloat)
  expect parked == car_at(2, 1, :south, status: :parked)
  for turn in Turn.all {
    expect town.obey(afloat, turn) == afloat and town.obey(parked, turn) == parked
  }
}

test "a dead end swings a car round, and it leaves by going straight on" {
  town = sketch.read(corner).town
  turned = town.obey(car_at(1, 1, :east), :right)
  expect turned == car_at(1, 2, :north)
  expect town.obey(turned, :left) == turned
  expect town.obey(turned, :straight) == car_at(1, 1, :north)
}
