import ./client { request }

test "a request reads back" (time: Time) {
  bytes = request("Ørsted", "Tromsø", time, id: 0xdead_beef)
  expect request_id(bytes) == 0xdead_beef
  expect read_request(bytes) == Request { time, satellite: "Ørsted", station: "Tromsø" }
}

test "a request has to be padded, and only with zeros" {
  expect read_request(request("a", "b", 5, size: 64)).time == 5
  expect read_request(request("a", "b", 5, size: 63)) fails :bad_request
  expect read_request(request("a", "b", 5) + [1]) fails :bad_request
}

test "a name has to be whole, and in UTF-8" {
  expect read_request(request("a", "b".repeat(255), 5)[..200]) fails :bad_request

  var bytes = request("a", "b", 5)
  bytes[17] = 0xff
  expect read_request(bytes) fails :bad_request
}

test "a time after the year 9999 is refused" {
  expect read_request(request("a", "b", 253_402_300_800)) fails :bad_request

  var bytes = request("a", "b", 5)
  bytes[8] = 0xff
  expect read_request(bytes) fails :bad_request
}
