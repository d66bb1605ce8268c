// Turns a request into its reply.
import ./antenna { Antenna }
import ./catalog { Catalog, Station }
import ./crossing
import ./planning { Plan, Table }
import ./units { Position, Sample, origin_at }
import ./wire { Request }

spec fn spells_plan(reply: [u8], id: Int, plan: Plan) -> Bool {
  match plan {
    :pass(table) => wire.spells_table(reply, id, table)
    :no_pass(until) => wire.spells_no_pass(reply, id, until)
    :stale_orbit => wire.spells_refusal(reply, id, 5)
    :no_speeds => wire.spells_refusal(reply, id, 6)
  }
}

// True if the antenna is fast enough to get from the request's position to whatever can be read as
// the reply's first sample, and from each sample to the next.
spec fn is_slow_enough(reply: [u8], rise: Int, antenna: Antenna, request: Request) -> Bool {
  every at in 0..(reply.size - 28) / 8 {
    every sample: Sample {
      if wire.spells_sample(reply[28 + 8 * at..36 + 8 * at], rise, sample) {
        if at > 0 {
          every before: Sample {
            if wire.spells_sample(reply[20 + 8 * at..28 + 8 * at], rise, before) {
              antenna.can_get_to(before, sample)
            }
          }
        } else if request.position is some(Position { azimuth, elevation }) {
          antenna.speed is some(speed)
            and speed.is_in_time(Sample { time: request.time, azimuth, elevation }, sample)
        } else {
          true
        }
      }
    }
  }
}

// True if the antenna never faces a hill, from whatever can be read as one of the reply's samples
// to the next.
spec fn has_clear_path(reply: [u8], rise: Int, station: Station) -> Bool {
  every at in 1..(reply.size - 28) / 8 {
    every from: Sample {
      every to: Sample {
        if wire.spells_sample(reply[20 + 8 * at..28 + 8 * at], rise, from)
            and wire.spells_sample(reply[28 + 8 * at..36 + 8 * at], rise, to) {
          not crossing.move_crosses_spec(station.skyline, station.antenna.mount, from, to)
        }
      }
    }
  }
}

// True if whatever can be read as a sample in the reply is safe for the station that was named, and
// in time, and so is the path between them unless there's flag 8, and the named satellite's data is
// within its age limit at `now`.
pub spec fn is_harmless(reply: [u8], catalog: Catalog, now: Moment, datagram: [u8]) -> Bool {
  reply.size <= 28 or any request: Request {
    wire.spells_request(datagram, request)
      and catalog.orbits.get(request.satellite) is some(orbit)
      and catalog.stations.get(request.station) is some(station)
      and orbit.is_within_age_limit(now.micros())
      and reply.be64(12) is some(rise)
      and is_slow_enough(reply, rise, station.antenna, request)
      and (reply[9] % 16 >= 8 or has_clear_path(reply, rise, station))
      and every at in 0..(reply.size - 28) / 8 {
        every sample: Sample {
          if wire.spells_sample(reply[28 + 8 * at..36 + 8 * at], rise, sample) {
            planning.is_safe(sample, orbit, station)
          }
        }
      }
  }
}

proof fn paced_table_is_slow_enough(
  reply: [u8],
  id: Int,
  table: Table,
  antenna: Antenna,
  request: Request,
) {
  require wire.spells_table(reply, id, table)
  require antenna.can_keep_up(origin_at(request.time, request.position), table.samples)
  require request.position is none or antenna.speed is not none
  claim is_slow_enough(reply, table.rise, antenna, request)
}

proof fn uncrossed_table_has_clear_path(reply: [u8], id: Int, table: Table, station: Station) {
  require wire.spells_table(reply, id, table)
  claim crossing.table_crosses_spec(station.skyline, station.antenna.mount, table.samples)
    or has_clear_path(reply, table.rise, station)
}

// Returns none if the datagram gets no reply.
pub fn answer(catalog: Catalog, now: Moment, datagram: [u8]) -> List<u8>? {
  claim (result is not none) == wire.is_owed_a_reply(datagram)
  claim if result is some(reply) { reply.size <= min(datagram.size, 1_200) }

  // A datagram that spells no request is refused as malformed.
  claim if result is some(reply) and datagram.be32(4) is some(id) {
    wire.spells_refusal(reply, id, 2)
      == not any request: Request { wire.spells_request(datagram, request) }
  }

  // Any other is refused for an unknown name, or else gets the plan for just what it asked.
  claim every request: Request {
    if wire.spells_request(datagram, request)
        and result is some(reply)
        and datagram.be32(4) is some(id) {
      match (catalog.orbits.get(request.satellite), catalog.stations.get(request.station)) {
        (none, _) => wire.spells_refusal(reply, id, 3)
        (_, none) => wire.spells_refusal(reply, id, 4)
        (some(orbit), some(station)) => spells_plan(
          reply,
          id,
          planning.plan(
            orbit,
            station,
            request.time,
            request.position,
            now,
            wire.max_samples(datagram.size),
          ),
        )
      }
    }
  }

  // Old data is refused, with status 5, and fresh data never is.
  claim every request: Request {
    if wire.spells_request(datagram, request)
        and result is some(reply)
        and catalog.orbits.get(request.satellite) is some(orbit)
        and catalog.stations.has(request.station) {
      reply.size >= 9
        and (reply[8] == 5)
          == not (orbit.is_within_age_limit(now.micros())
            and orbit.is_within_age_limit(request.time * 1_000_000))
    }
  }

  claim if result is some(reply) { is_harmless(reply, catalog, now, datagram) }

  // No request is dropped by a hang or a panic, apart from the checks on the floating-point
  // results.
  claim terminates
  claim never panics except [orbit.eccentric_anomaly, sky.View.look, sky.View.seconds_below]

  id = try wire.request_id(datagram)
  request = wire.read_request(datagram) catch refusal { return wire.refusal_reply(id, refusal) }
  spec asked = request
  orbit =
    catalog.orbits.get(request.satellite) else return wire.refusal_reply(id, :unknown_satellite)
  station =
    catalog.stations.get(request.station) else return wire.refusal_reply(id, :unknown_station)
  max_samples = wire.max_samples(datagram.size)
  match planning.plan(orbit, station, request.time, request.position, now, max_samples) {
    :pass(table) => {
      reply = wire.pass_reply(id, table)
      proof paced_table_is_slow_enough(reply, id, table, station.antenna, asked)
      proof uncrossed_table_has_clear_path(reply, id, table, station)
      reply
    }
    :no_pass(until) => wire.no_pass_reply(id, until)
    :stale_orbit => wire.refusal_reply(id, :stale_orbit)
    :no_speeds => wire.refusal_reply(id, :no_speeds)
  }
}
