// Turns a request into its reply.
import ./wire

// Returns none if the datagram gets no reply.
pub fn answer(datagram: [u8]) -> List<u8>? {
  claim if result is some(reply) { reply.size <= datagram.size }

  id = try wire.request_id(datagram)
  _ = wire.read_request(datagram) catch refusal { return wire.refusal_reply(id, refusal) }
  wire.refusal_reply(id, :unknown_satellite)
}
