// pointing --listen HOST:PORT --stations FILE --orbits FILE
//
// A UDP server that gives ground stations a satellite's next pass, and a table of where to point.
import cli
import cores
import io
import net
import serving
import tasks
import ./catalog { Catalog, Entries, Station }
import ./lookup
import ./orbit { Orbit }
import ./reloading

const max_datagram_size = 65_535

// Further requests wait in the socket's buffer, and the system drops those that don't fit there.
const max_requests_at_once = 64

claim never uses Udp.reply except [reply_to]

data Options is cli.Cli {
  listen: net.Address,  // where stations send their requests
  stations: cli.File,   // each station's site, skyline and antenna limits, as JSON
  orbits: cli.File,     // each satellite's orbit and its age limit, as JSON
}

// A request keeps the catalog that it began with, even if a reload replaces it meanwhile.
locked port Current = Loaded { catalog, replace_stations, replace_orbits }

type Loaded { latest: Catalog }

fn Loaded.catalog(self) -> Catalog { @latest }

fn Loaded.replace_stations(edit self, take stations: Entries<Station>) {
  @latest.stations = stations
}

fn Loaded.replace_orbits(edit self, take orbits: Entries<Orbit>) { @latest.orbits = orbits }

// Each file has its own watcher, so that trouble with one can't hold back the other.
fn reload_on_change(options: Options) {
  stations = options.stations.path()
  orbits = options.orbits.path()
  _ = tasks.all(
    () => reloading.watch<Station>(stations, latest => Current.replace_stations(latest)),
    () => reloading.watch<Orbit>(orbits, latest => Current.replace_orbits(latest)),
  )
}

data Datagram { sender: net.Peer, bytes: List<u8> }

fn next_datagram(socket: net.Socket) -> tasks.Next<Datagram> {
  var bytes = List<u8>()
  match Udp.receive(socket, edit bytes, max_datagram_size) {
    :ok(_, sender) => :ok(Datagram { sender, bytes })
    :refused | :timed_out => :not_yet
    :closed | :canceled | :malformed => :done
  }
}

fn reply_to(socket: net.Socket, datagram: Datagram) {
  claim before Udp.reply(_, to, bytes) {
    to == datagram.sender and bytes.size <= min(datagram.bytes.size, 1_200)
  }

  // What's sent was worked out from the catalog in use and the server's clock, both read just now.
  claim before Udp.reply(_, _, bytes) {
    last Current.catalog returned in_use
      and last Clock.now returned server_time
      and lookup.is_harmless(bytes, in_use, server_time, datagram.bytes)
      and any lookup.answer(used, judged_at, asked) returned worked_out {
        identical(used, in_use)
          and judged_at == server_time
          and asked == datagram.bytes
          and worked_out == bytes
      }
  }

  claim Udp.reply.calls.size <= 1
  claim Udp.reply_all never called

  current = Current.catalog()
  now = Clock.now()

  // A long search takes tens of milliseconds, so requests are spread over the cores.
  answer = cores.compute(() => lookup.answer(current, now, datagram.bytes)) else return
  reply = answer else return

  // If this is lost, the station asks again.
  _ = Udp.reply(socket, datagram.sender, reply)
}

// Returns true if it was canceled, and false if the socket failed.
fn serve(socket: net.Socket) -> Bool {
  tasks.workers<Datagram>(
    max_tasks: max_requests_at_once,
    limits: tasks.request_limits,
    () => next_datagram(socket),
    datagram => reply_to(socket, datagram),
  )
  tasks.is_canceled()
}

// The exit code is 2 for a bad option or file, and 1 for any other failure.
fn main() -> u8 {
  options = cli.read<Options>("pointing")
  latest = catalog.load(options.stations.path(), options.orbits.path())
  _serving = serving.begin()
  socket = net.listen_udp(options.listen.host, options.listen.port)
  Console.line("listening on {options.listen}")
  with Current = Loaded { latest } {
    was_told_to_stop = tasks.cancel_when(
      () => tasks.cancel_when(() => serve(socket), () => reload_on_change(options)),
      () => { _ = Signal.wait_for_term() },
    )
    if was_told_to_stop { 0 } else { io.report(1, "pointing: the socket failed") }
  }
}
