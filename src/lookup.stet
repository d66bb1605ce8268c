// Turns a request into its reply.
import ./catalog { Catalog }
import ./planning
import ./wire

// Returns none if the datagram gets no reply.
pub fn answer(catalog: Catalog, now: Moment, datagram: [u8]) -> List<u8>? {
  claim (result is none) == (wire.request_id(datagram) is none)
  claim if result is some(reply) { reply.size <= min(datagram.size, 1_200) }

  // A reply that's long enough to hold a sample is the plan for just what was asked.
  claim if result is some(reply) and reply.size > 28 {
    wire.read_request(datagram) returns request
      and catalog.orbits.get(request.satellite) is some(orbit)
      and catalog.stations.get(request.station) is some(station)
      and planning.plan(orbit, station, request.time, now, wire.max_samples(datagram.size))
        is :pass(table)
      and wire.spells_table(reply, table)
  }

  id = try wire.request_id(datagram)
  request = wire.read_request(datagram) catch refusal { return wire.refusal_reply(id, refusal) }
  orbit =
    catalog.orbits.get(request.satellite) else return wire.refusal_reply(id, :unknown_satellite)
  station =
    catalog.stations.get(request.station) else return wire.refusal_reply(id, :unknown_station)
  match planning.plan(orbit, station, request.time, now, wire.max_samples(datagram.size)) {
    :pass(table) => wire.pass_reply(id, table)
    :no_pass(until) => wire.no_pass_reply(id, until)
    :stale_orbit => wire.refusal_reply(id, :stale_orbit)
  }
}
