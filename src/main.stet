// whichtrip --listen HOST:PORT --data FOLDER
//
// A UDP server that assigns fare taps to trips and stops. Any request is safe to repeat, so a
// client that gets no reply just sends it again.
import cli
import io
import net
import serving
import tasks
import ./live { Live, Reloads }
import ./protocol { Request }
import ./records { Records }

data Options is cli.Cli {
  listen: net.Address,  // where batches of taps arrive, by UDP
  data: cli.File,       // the folder with the timetable and the vehicles' records
}

data Datagram { sender: net.Peer, bytes: List<u8> }

// Nothing else replies, so the claims on `handle_datagram` cover all that a client gets.
claim never uses Udp.reply except [handle_datagram]

// Only a reload changes the records, and nothing changes the files.
claim never uses Live.set except [live.reload]
claim never uses files except [files.read]

fn next_datagram(socket: net.Socket) -> tasks.Next<Datagram> {
  var bytes = List<u8>()
  match Udp.receive(socket, edit bytes, protocol.max_datagram_size) {
    :ok(_, sender) => :ok(Datagram { sender, bytes })
    :refused | :timed_out => :not_yet
    :closed | :canceled | :malformed => :done
  }
}

fn answer_taps(request: Request, loaded: Records) -> Text {
  claim result == request.taps_reply(tap => loaded.answer(tap))

  request.taps_reply(tap => loaded.answer(tap))
}

fn judge_clocks(request: Request, loaded: Records) -> Text {
  request.clock_reply(taps => loaded.judge_readers(taps))
}

fn handle_datagram(socket: net.Socket, folder: Path, datagram: Datagram) {
  // A request gets one reply, which goes to its sender and is at most three times its size.
  claim Udp.reply.calls.size == if protocol.is_request(datagram.bytes) { 1 } else { 0 }
  claim before Udp.reply(_, to, sent) {
    to == datagram.sender and sent.size + 28 <= 3 * (datagram.bytes.size + 28)
  }

  // A batch's whole reply comes from one version of the records. A reload's is sent once it's over.
  claim before Udp.reply(_, _, sent) {
    protocol.parse(datagram.bytes) is some(request) and match request.verb {
      :taps => last Live.get returned loaded and sent == answer_taps(request, loaded.value)
      :clock => last Live.get returned loaded and sent == judge_clocks(request, loaded.value)
      :reload => last live.reload returned count and sent == request.reload_reply(count)
    }
  }

  claim before live.reload(_) { protocol.parse(datagram.bytes)?.verb == :reload }

  request = protocol.parse(datagram.bytes) else return
  reply = match request.verb {
    :taps => answer_taps(request, Live.get().value)
    :clock => judge_clocks(request, Live.get().value)
    :reload => request.reload_reply(live.reload(folder))
  }

  _ = Udp.reply(socket, datagram.sender, reply)
}

// Returns true if it was canceled, and false if the socket failed.
fn serve(socket: net.Socket, folder: Path) -> Bool {
  tasks.workers<Datagram>(
    limits: tasks.request_limits,
    () => next_datagram(socket),
    datagram => handle_datagram(socket, folder, datagram),
  )
  tasks.is_canceled()
}

fn main() -> u8 {
  Options { listen, data: given } = cli.read<Options>("whichtrip") catch e { return cli.report(e) }
  folder = given.path()
  loaded = records.load(folder) catch e { return io.report(2, "whichtrip: {e}") }
  _serving = serving.begin()
  socket = net.listen_udp(listen.host, listen.port) catch e {
    return io.report(1, "whichtrip: {e}")
  }

  Console.line("listening on {listen}, with {loaded.vehicle_count()} vehicles")
  with Live = live.Current(loaded), Reloads = live.one_at_a_time() {
    was_told_to_stop =
      tasks.cancel_when(() => serve(socket, folder), () => { _ = Signal.wait_for_term() })
    if was_told_to_stop { 0 } else { io.report(1, "whichtrip: the socket failed") }
  }
}
