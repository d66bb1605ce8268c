import json { Json }
import ./fixtures { hills }

fn Skyline.lowest_clear(self, bearing: Bearing) -> Int {
  9_000.partition_point(elevation => not @is_clear(bearing, elevation))
}

test "a slope runs straight between two points" {
  skyline = hills([(90, 10), (100, 30), (180, 2)])
  expect [9_000, 9_500, 10_000, 14_000].map(bearing => skyline.lowest_clear(bearing))
    == [1_001, 2_001, 3_001, 1_601]
  expect skyline.lowest == 200
}

test "the last point joins the first through north" {
  skyline = hills([(10, 20), (350, 0)])
  expect [35_500, 35_999, 0, 500].map(bearing => skyline.lowest_clear(bearing))
    == [501, 1_000, 1_001, 1_501]
}

test "one point makes a level skyline" (bearing: Bearing) {
  expect hills([(123, 5)]).lowest_clear(bearing) == 501
}

test "a direction grazes a wall that's 0.01° to either side, even across north" {
  (wall, beside, further) =
    each((0, 35_999, 35_998), (0, 1, 2), (35_999, 0, 1), (35_999, 35_998, 35_997))
  points = [0, 1, 35_998, 35_999].map(bearing => Point {
    bearing,
    elevation: if bearing == wall { 60_00 } else { 0 },
  })

  skyline = Skyline.of(points) else panic("the points are in order")
  expect skyline.is_grazed(beside, 60_01) and not skyline.is_grazed(beside, 60_02)
  expect skyline.is_grazed(further, 1) and not skyline.is_grazed(further, 2)
}

data Survey is Json { skyline: Skyline }

fn read(points: Str) -> Skyline? { json.try_decode<Survey>("\{\"skyline\":{points}}")?.skyline }

test "a skyline is read in degrees, and has to be in order" {
  expect read("[[0, 5], [359.99, -1.25]]")?.points
    == [Point { bearing: 0, elevation: 500 }, Point { bearing: 35_999, elevation: -125 }]
  expect read(
    each("[]", "[[9, 1], [8, 1]]", "[[8, 1], [8, 2]]", "[[360, 1]]", "[[0, 91]]", "[[0, 1.005]]")
  ) is none
}
