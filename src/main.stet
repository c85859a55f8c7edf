// whichtrip --listen HOST:PORT --data FOLDER
//
// A UDP server that assigns fare taps to trips and stops. A request changes nothing, so a client
// that gets no reply just sends it again.
import cli
import io
import net
import serving
import tasks
import ./protocol
import ./records { Records }

data Options is cli.Cli {
  listen: net.Address,  // where batches of taps arrive, by UDP
  data: cli.File,       // the folder with the timetable and the vehicles' records
}

data Datagram { sender: net.Peer, bytes: List<u8> }

// Nothing else replies, so the claims on `handle_datagram` cover all that a client gets.
claim never uses Udp.reply except [handle_datagram]

fn next_datagram(socket: net.Socket) -> tasks.Next<Datagram> {
  var bytes = List<u8>()
  match Udp.receive(socket, edit bytes, protocol.max_datagram_size) {
    :ok(_, sender) => :ok(Datagram { sender, bytes })
    :refused | :timed_out => :not_yet
    :closed | :canceled | :malformed => :done
  }
}

fn handle_datagram(socket: net.Socket, known: Records, datagram: Datagram) {
  // A request gets one reply, which goes to its sender and has the records' answers.
  claim Udp.reply.calls.size == if protocol.is_request(datagram.bytes) { 1 } else { 0 }
  claim before Udp.reply(_, to, sent) {
    to == datagram.sender
      and protocol.reply(datagram.bytes, tap => known.answer(tap)) is some(text)
      and sent == text
  }

  reply = protocol.reply(datagram.bytes, tap => known.answer(tap)) else return
  _ = Udp.reply(socket, datagram.sender, reply)
}

// Returns true if it was canceled, and false if the socket failed.
fn serve(socket: net.Socket, known: Records) -> Bool {
  tasks.workers<Datagram>(
    limits: tasks.request_limits,
    () => next_datagram(socket),
    datagram => handle_datagram(socket, known, datagram),
  )
  tasks.is_canceled()
}

fn main() -> u8 {
  Options { listen, data: folder } = cli.read<Options>("whichtrip") catch e { return cli.report(e) }
  known = records.load(folder.path()) catch e { return io.report(2, "whichtrip: {e}") }
  _serving = serving.begin()
  socket = net.listen_udp(listen.host, listen.port) catch e {
    return io.report(1, "whichtrip: {e}")
  }

  Console.line("listening on {listen}, with {known.vehicle_count()} vehicles")
  was_told_to_stop =
    tasks.cancel_when(() => serve(socket, known), () => { _ = Signal.wait_for_term() })
  if was_told_to_stop { 0 } else { io.report(1, "whichtrip: the socket failed") }
}
