// pointing --listen HOST:PORT --stations FILE --orbits FILE
//
// A UDP server that gives ground stations a satellite's next pass, and a table of where to point.
import cli
import io
import net
import serving
import tasks
import ./catalog { Catalog }
import ./lookup

const max_datagram_size = 65_535

// Further requests wait in the socket's buffer, and the system drops those that don't fit there.
const max_requests_at_once = 64

data Options is cli.Cli {
  listen: net.Address,  // where stations send their requests
  stations: cli.File,   // each station's site, skyline and antenna limits, as JSON
  orbits: cli.File,     // each satellite's orbit and its age limit, as JSON
}

data Datagram { sender: net.Peer, bytes: List<u8> }

fn next_datagram(socket: net.Socket) -> tasks.Next<Datagram> {
  var bytes = List<u8>()
  match Udp.receive(socket, edit bytes, max_datagram_size) {
    :ok(_, sender) => :ok(Datagram { sender, bytes })
    :refused | :timed_out => :not_yet
    :closed | :canceled | :malformed => :done
  }
}

fn reply_to(socket: net.Socket, current: Catalog, datagram: Datagram) {
  reply = lookup.answer(current, Clock.now(), datagram.bytes) else return

  // If this is lost, the station asks again.
  _ = Udp.reply(socket, datagram.sender, reply)
}

// Returns true if it was canceled, and false if the socket failed.
fn serve(socket: net.Socket, current: Catalog) -> Bool {
  tasks.workers<Datagram>(
    max_tasks: max_requests_at_once,
    limits: tasks.request_limits,
    () => next_datagram(socket),
    datagram => reply_to(socket, current, datagram),
  )
  tasks.is_canceled()
}

// The exit code is 2 for a bad option or file, and 1 for any other failure.
fn main() -> u8 {
  options = cli.read<Options>("pointing")
  current = catalog.load(options.stations.path(), options.orbits.path())
  _serving = serving.begin()
  socket = net.listen_udp(options.listen.host, options.listen.port)
  Console.line("listening on {options.listen}")
  was_told_to_stop =
    tasks.cancel_when(() => serve(socket, current), () => { _ = Signal.wait_for_term() })
  if was_told_to_stop { 0 } else { io.report(1, "pointing: the socket failed") }
}
