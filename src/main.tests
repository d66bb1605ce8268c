// These tests run the real main on a simulated network and clock.
import server/scenarios { checkpoint, send_sigterm, udp_connect_to, write_bytes }
import ./client { request }

with scenarios

fn with_server(scenario: fn()) {
  scenarios.run(main, settings: ["--listen", "127.0.0.1:8090"], scenario)
}

// Returns the reply, which is empty if there was none.
fn send(bytes: [u8], from: Str = "station") -> List<u8> {
  udp_connect_to(from, 8090)
  write_bytes(from, bytes, 1s).bytes()
}

test "a refusal has the request's id and a status" {
  with_server(() => {
    expect send(request("nothing", "nowhere", 0, id: 0x0102_0304)) == "APR1\x01\x02\x03\x04\x03"
    expect send(request("nothing", "nowhere", 0, size: 63)) == "APR1\0\0\0\x07\x02"
  })
}

test "a datagram that isn't a request gets no reply" {
  with_server(() => {
    expect send("GET / HTTP/1.1\r\n\r\n").is_empty()
    expect send("APR1\0\0\0\x07\x02").is_empty()
    expect send("APQ1\0\0\0\x07").is_empty()
  })
}

test "the server stops cleanly when it's told to" {
  with_server(() => {
    since = checkpoint()
    send_sigterm()
    expect since.exit_codes() == [0] and checkpoint().at - since.at < 1000
  })
}
