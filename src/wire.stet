// The bytes of requests and replies. README.md describes them for those who write clients.
import cursor
import ./units { Time }

const request_mark = "APQ1"
const reply_mark = "APR1"

// Every reply begins with its mark, the request's id and a status.
const reply_head_size = 9

// A sender's address can be forged, so a reply is never larger than its request. Clients pad a
// request with zeros, to at least this size.
pub const min_request_size = 64

pub data Request { time: Time, satellite: Text, station: Text }

pub table Refusal   | status: u8 {
  bad_request       | 2
  unknown_satellite | 3
}

// Returns none for a datagram that mustn't be answered. That includes a reply, since two servers
// that refused each other's replies would never stop.
pub fn request_id(datagram: [u8]) -> u32? {
  claim if result is not none { datagram.size >= reply_head_size }

  if datagram.size < reply_head_size or not datagram.starts_with(request_mark) { return none }
  datagram.be32(4)
}

fn read_name(edit fields: cursor.Cursor) -> Text {
  size = fields.u8()
  fields.bytes(size).utf8() else fail Refusal.bad_request
}

// Reads what follows the mark and the id.
pub fn read_request(datagram: [u8]) -> Request fails Refusal {
  claim if succeeds { datagram.size >= min_request_size }

  if datagram.size < min_request_size { fail :bad_request }
  var fields = cursor.new(datagram[8..])
  {
    time = Time.of(fields.be64()) else fail Refusal.bad_request
    satellite = read_name(edit fields)
    station = read_name(edit fields)
    if fields.rest.any(byte => byte != 0) { fail Refusal.bad_request }
    Request { time, satellite, station }
  } catch cursor.Error(_) {
    fail Refusal.bad_request
  }
}

fn reply_head(id: u32, status: u8) -> List<u8> {
  var bytes = copy reply_mark.bytes
  bytes.put_be32(id)
  bytes.push(status)
  bytes
}

pub fn refusal_reply(id: u32, refusal: Refusal) -> List<u8> {
  claim result.size == reply_head_size

  reply_head(id, refusal.status)
}
