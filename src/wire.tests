import ./client { read_pass, request }

test "a request reads back" (time: Time) {
  bytes = request("Ørsted", "Tromsø", time, id: 0xdead_beef)
  expect request_id(bytes) == 0xdead_beef
  expect read_request(bytes) == Request { time, satellite: "Ørsted", station: "Tromsø" }
}

test "a request has to be padded, and only with zeros" {
  expect read_request(request("a", "b", 5, size: 64)).time == 5
  expect read_request(request("a", "b", 5, size: 63)) fails :bad_request
  expect read_request(request("a", "b", 5) + [1]) fails :bad_request
}

test "a name has to be whole, and in UTF-8" {
  expect read_request(request("a", "b".repeat(255), 5)[..200]) fails :bad_request

  var bytes = request("a", "b", 5)
  bytes[17] = 0xff
  expect read_request(bytes) fails :bad_request
}

test "a time after the year 9999 is refused" {
  expect read_request(request("a", "b", 253_402_300_800)) fails :bad_request

  var bytes = request("a", "b", 5)
  bytes[8] = 0xff
  expect read_request(bytes) fails :bad_request
}

test "a table reads back, with its flags and its most extreme samples" {
  table = Table {
    rise: 100,
    set: 64_900,
    is_cut_short: each(false, true),
    is_partial: each(false, true),
    is_outrun: each(false, true),
    samples: [
      Sample { time: 100, azimuth: -108_000, elevation: -9_000 },
      Sample { time: 64_900, azimuth: 108_000, elevation: 9_000 },
    ],
  }

  expect read_pass(pass_reply(7, table)) == table
}

expect no_pass_reply(7, 0x0102_0304) == "APR1\0\0\0\x07\x01\0\0\0\0\x01\x02\x03\x04"
expect [64, 1_195, 1_196, 65_535].map(size => max_samples(size)) == [4, 145, 146, 146]
