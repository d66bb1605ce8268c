import ./client { SentTable, read_pass, request }

test "a request reads back" (time: Time) {
  bytes = request("Ørsted", "Tromsø", time, id: 0xdead_beef)
  expect request_id(bytes) == 0xdead_beef
  expect read_request(bytes) == Request { time, satellite: "Ørsted", station: "Tromsø" }
}

test "a request with a position reads back" (time: Time, position: Position) {
  bytes = request("a", "b", time, id: 9, position: (position.azimuth, position.elevation))
  expect request_id(bytes) == 9
  expect read_request(bytes) == Request { time, position, satellite: "a", station: "b" }
}

test "a position may be at ±1080° and ±90°, and no further" {
  sign = each(-1, 1)
  expect read_request(request("a", "b", 5, position: (sign * 1080_00, sign * 90_00))) succeeds

  position = each((sign * 1080_01, 0), (0, sign * 90_01), (-(1 << 31), 0), (0, -(1 << 15)))
  expect read_request(request("a", "b", 5, position: position)) fails :bad_request
}

test "a request with a position is padded in the same way" {
  expect read_request(request("a", "b", 5, size: 64, position: (1, 1))) succeeds
  expect read_request(request("a", "b", 5, size: 63, position: (1, 1))) fails :bad_request
  expect read_request(request("a", "b", 5, position: (1, 1)) + [1]) fails :bad_request
}

test "a request has to be padded, and only with zeros" {
  expect read_request(request("a", "b", 5, size: 64)).time == 5
  expect read_request(request("a", "b", 5, size: 63)) fails :bad_request
  expect read_request(request("a", "b", 5) + [1]) fails :bad_request
}

test "a name has to be whole, and in UTF-8" {
  expect read_request(request("a", "b".repeat(255), 5)[..200]) fails :bad_request

  var bytes = request("a", "b", 5)
  bytes[17] = 0xff
  expect read_request(bytes) fails :bad_request
}

test "a time after the year 9999 is refused" {
  expect read_request(request("a", "b", 253_402_300_800)) fails :bad_request

  var bytes = request("a", "b", 5)
  bytes[8] = 0xff
  expect read_request(bytes) fails :bad_request
}

test "a table reads back, with its flags and its most extreme samples" {
  flags = each(0..16)
  table = Table {
    rise: 100,
    set: 64_900,
    is_cut_short: (flags & 1) != 0,
    is_partial: (flags & 2) != 0,
    is_outrun: (flags & 4) != 0,
    crosses_skyline: (flags & 8) != 0,
    samples: [
      Sample { time: 100, azimuth: -108_000, elevation: -9_000 },
      Sample { time: 64_900, azimuth: 108_000, elevation: 9_000 },
    ],
  }

  expect read_pass(pass_reply(7, table))
    == SentTable { flags, rise: 100, set: 64_900, samples: table.samples }
}

expect no_pass_reply(7, 0x0102_0304) == "APR1\0\0\0\x07\x01\0\0\0\0\x01\x02\x03\x04"
expect [64, 1_195, 1_196, 65_535].map(size => max_samples(size)) == [4, 145, 146, 146]
