// The bytes of requests and replies. README.md describes them for those who write clients.
import cursor
import ./planning { Table }
import ./units { Azimuth, Elevation, Position, Sample, Time }

const plain_request_mark = "APQ1"
const position_request_mark = "APQ2"
const reply_mark = "APR1"

// Every reply begins with its mark, the request's id and a status.
const reply_head_size = 9
const pass_head_size = 28
const sample_size = 8

const cut_short_flag: u8 = 1
const partial_flag: u8 = 2
const outrun_flag: u8 = 4
const crossing_flag: u8 = 8

// This fits in the smallest packet that IPv6 allows, so it's never sent in fragments.
const max_reply_size = 1_200

// A sender's address can be forged, so a reply is never larger than its request. Clients pad a
// request with zeros, to at least this size.
pub const min_request_size = 64

pub data Request { time: Time, position: Position? = none, satellite: Text, station: Text }

const pass_status: u8 = 0
const no_pass_status: u8 = 1

pub table Refusal   | status: u8 {
  bad_request       | 2
  unknown_satellite | 3
  unknown_station   | 4
  stale_orbit       | 5
  no_speeds         | 6
}

pub spec fn is_owed_a_reply(datagram: [u8]) -> Bool {
  datagram.size >= 9 and (datagram.starts_with("APQ1") or datagram.starts_with("APQ2"))
}

// Returns none for a datagram that mustn't be answered. That includes a reply, since two servers
// that refused each other's replies would never stop.
pub fn request_id(datagram: [u8]) -> u32? {
  claim (result is not none) == is_owed_a_reply(datagram)
  claim if result is some(id) { datagram.be32(4) == id }

  is_marked =
    datagram.starts_with(plain_request_mark) or datagram.starts_with(position_request_mark)
  if datagram.size < reply_head_size or not is_marked { return none }
  datagram.be32(4)
}

fn read_name(edit fields: cursor.Cursor) -> Text {
  size = fields.u8()
  fields.bytes(size).utf8() else fail Refusal.bad_request
}

fn read_position(edit fields: cursor.Cursor) -> Position {
  azimuth = Azimuth.of(i32.wrap(fields.be32())) else fail Refusal.bad_request
  elevation = Elevation.of(i16.wrap(fields.be16())) else fail Refusal.bad_request
  Position { azimuth, elevation }
}

spec fn spells_position(datagram: [u8], position: Position?) -> Bool {
  Position { azimuth, elevation } = position else return not datagram.starts_with("APQ2")
  datagram.starts_with("APQ2")
    and datagram.be32(16) is some(sent_azimuth)
    and signed(sent_azimuth, 1 << 32) == azimuth
    and datagram.be16(20) is some(sent_elevation)
    and signed(sent_elevation, 1 << 16) == elevation
}

spec fn spells_name(datagram: [u8], at: Int, name: [u8]) -> Bool {
  datagram.get(at) is some(size) and size == name.size and appears_at(datagram, name, at + 1)
}

// True if what follows the mark and the id is this request, as README.md lays it out.
pub spec fn spells_request(datagram: [u8], request: Request) -> Bool {
  names = if request.position is none { 16 } else { 22 }
  datagram.size >= 64
    and datagram.be64(8) is some(time)
    and time == request.time
    and spells_position(datagram, request.position)
    and spells_name(datagram, names, request.satellite)
    and spells_name(datagram, names + 1 + request.satellite.size, request.station)
    and every at in names + 2 + request.satellite.size + request.station.size..datagram.size {
      datagram[at] == 0
    }
}

// Reads what follows the mark and the id.
pub fn read_request(datagram: [u8]) -> Request fails Refusal {
  claim if succeeds { spells_request(datagram, result) } else { fails :bad_request }
  claim every request: Request {
    if spells_request(datagram, request) { succeeds and result == request }
  }

  if datagram.size < min_request_size { fail :bad_request }
  var fields = cursor.new(datagram[8..])
  {
    time = Time.of(fields.be64()) else fail Refusal.bad_request
    position: Position? = if datagram.starts_with(position_request_mark) {
      read_position(edit fields)
    } else {
      none
    }

    satellite = read_name(edit fields)
    station = read_name(edit fields)
    if fields.rest.any(byte => byte != 0) { fail Refusal.bad_request }
    Request { time, position, satellite, station }
  } catch cursor.Error(_) {
    fail Refusal.bad_request
  }
}

// True if a client reads this id and this status from the reply.
pub spec fn spells_status(reply: [u8], id: Int, status: Int) -> Bool {
  reply.starts_with("APR1")
    and reply.be32(4) is some(sent_id)
    and sent_id == id
    and reply.get(8) is some(sent_status)
    and sent_status == status
}

pub spec fn spells_refusal(reply: [u8], id: Int, status: Int) -> Bool {
  reply.size == 9 and spells_status(reply, id, status)
}

pub spec fn spells_no_pass(reply: [u8], id: Int, until: Int) -> Bool {
  reply.size == 17 and spells_status(reply, id, 1) and reply.be64(9) is some(time) and time == until
}

fn reply_head(id: u32, status: u8) -> List<u8> {
  var bytes = copy reply_mark.bytes
  bytes.put_be32(id)
  bytes.push(status)
  bytes
}

pub fn refusal_reply(id: u32, refusal: Refusal) -> List<u8> {
  claim spells_refusal(result, id, refusal.status)

  reply_head(id, refusal.status)
}

pub fn no_pass_reply(id: u32, until: Time) -> List<u8> {
  claim spells_no_pass(result, id, until)

  var bytes = reply_head(id, no_pass_status)
  bytes.put_be64(u64(until))
  bytes
}

// Returns how many samples fit in the reply to a request of this size.
pub fn max_samples(request_size: Size) -> Int {
  claim if request_size >= 28 { 0 <= min(request_size, 1_200) - (28 + 8 * result) < 8 }

  (min(request_size, max_reply_size) - pass_head_size) / sample_size
}

// True if a client reads `sample` from these bytes.
pub spec fn spells_sample(bytes: [u8], rise: Int, sample: Sample) -> Bool {
  bytes.be16(0) is some(delay)
    and rise + delay == sample.time
    and bytes.be32(2) is some(azimuth)
    and signed(azimuth, 1 << 32) == sample.azimuth
    and bytes.be16(6) is some(elevation)
    and signed(elevation, 1 << 16) == sample.elevation
}

spec fn signed(bits: Int, modulus: Int) -> Int {
  if 2 * bits < modulus { bits } else { bits - modulus }
}

// Negative angles are sent in two's complement.
fn sample_bytes(rise: Time, sample: Sample) -> List<u8> {
  claim result.size == 8 and spells_sample(result, rise, sample)

  var bytes = List<u8>()
  bytes.put_be16(u16(sample.time - rise))
  bytes.put_be32(u32.wrap(sample.azimuth))
  bytes.put_be16(u16.wrap(sample.elevation))
  bytes
}

pub spec fn spells_head(reply: [u8], id: Int, table: Table) -> Bool {
  spells_status(reply, id, 0)
    and reply.get(9) is some(flags)
    and flags < 16
    and (flags % 2 == 1) == table.is_cut_short
    and (flags % 4 >= 2) == table.is_partial
    and (flags % 8 >= 4) == table.is_outrun
    and (flags >= 8) == table.crosses_skyline
    and reply.be16(10) is some(count)
    and count == table.samples.size
    and reply.be64(12) is some(rise)
    and rise == table.rise
    and reply.be64(20) is some(set)
    and set == table.set
}

// True if a client reads the table's flags, times and samples from the reply, and there are no
// others.
pub spec fn spells_table(reply: [u8], id: Int, table: Table) -> Bool {
  reply.size == 28 + 8 * table.samples.size
    and spells_head(reply, id, table)
    and every at, sample in table.samples {
      spells_sample(reply[28 + 8 * at..36 + 8 * at], table.rise, sample)
    }
}

pub fn pass_reply(id: u32, table: Table) -> List<u8> {
  proved require table.is_in_order() and table.samples.size < 1 << 16
  claim never panics
  claim spells_table(result, id, table)

  var bytes = reply_head(id, pass_status)
  bytes.push(
    (if table.is_cut_short { cut_short_flag } else { 0 })
      | (if table.is_partial { partial_flag } else { 0 })
      | (if table.is_outrun { outrun_flag } else { 0 })
      | (if table.crosses_skyline { crossing_flag } else { 0 })
  )
  bytes.put_be16(u16(table.samples.size))
  bytes.put_be64(u64(table.rise))
  bytes.put_be64(u64(table.set))
  for at, sample in table.samples {
    invariant spells_head(bytes, id, table) and bytes.size == 28 + 8 * at

    // Adding a sample leaves the bytes of the earlier ones as they were.
    invariant every i in 0..at {
      spells_sample(bytes[28 + 8 * i..36 + 8 * i], table.rise, table.samples[i])
    }

    bytes.append(sample_bytes(table.rise, sample))
  }

  bytes
}
