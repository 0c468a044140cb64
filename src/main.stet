// doses --listen HOST:PORT --tables FILE
//
// A stateless UDP server that turns a child's age and vaccination card into a catch-up calendar.

// A panic leaves a request unanswered. So each index and sum has to be proved safe, in every
// module, and anything that's only assumed is written as a `panic`.
must only panic explicitly

import cli
import cores
import io
import net
import serving
import tasks
import zone
import ./protocol
import ./tables { Tables }

// Nothing is stored: the only use of a file is to read the tables.
claim never uses files except [files.read]

// Nothing is sent but by `answer`, so its claims cover every datagram.
claim never uses Udp except [answer, next_datagram, net.listen_udp]

const max_datagram_size = 65_535

data Options is cli.Cli {
  listen: net.Address,  // where phones send their requests
  tables: cli.File,     // the program's schedule and clinic days, in JSON
}

data Datagram { sender: net.Peer, bytes: List<u8> }

fn next_datagram(socket: net.Socket) -> tasks.Next<Datagram> {
  claim never uses Udp except [Udp.receive]
  claim never uses Log
  claim never uses Stdout

  var bytes = List<u8>()
  match Udp.receive(socket, edit bytes, max_datagram_size) {
    :ok(_, sender) => :ok(Datagram { sender, bytes })
    :refused | :timed_out => :not_yet
    :closed | :canceled | :malformed => :done
  }
}

fn answer(socket: net.Socket, tables: Tables, local_zone: zone.Zone, datagram: Datagram) {
  claim never uses Log
  claim never uses Stdout
  claim never uses Udp except [Udp.reply]
  claim Udp.reply.calls.size <= 1
  claim before Udp.reply(_, receiver, bytes) {
    receiver == datagram.sender and bytes.size <= 3 * datagram.bytes.size
  }

  claim before Udp.reply(_, _, bytes) {
    any Clock.now() returned now {
      protocol.is_right_reply(tables, local_zone.to_local(now).date, datagram.bytes, bytes)
    }
  }

  today = local_zone.to_local(Clock.now()).date

  // With large tables a calendar takes a while, and other phones shouldn't wait for it.
  some(some(reply)) =
    cores.compute(() => protocol.reply_to(tables, today, datagram.bytes)) else return

  // A reply that can't be sent is as good as lost, and the phone asks again.
  _ = Udp.reply(socket, datagram.sender, reply)
}

// Returns true if it was canceled, and false if the socket failed.
fn serve(socket: net.Socket, tables: Tables) -> Bool {
  claim never uses Log
  claim never uses Stdout

  local_zone = tables.zone()
  tasks.workers<Datagram>(
    limits: tasks.request_limits,
    () => next_datagram(socket),
    datagram => answer(socket, tables, local_zone, datagram),
  )
  tasks.is_canceled()
}

// The exit code is 2 for bad options or tables, and 1 for any other failure.
fn main() -> u8 {
  options = cli.read<Options>("doses") catch e { return cli.report(e) }
  schedule = tables.parse(io.read(options.tables.path())) catch e {
    return io.report(2, "doses: can't use {options.tables}: {e}")
  }

  _serving = serving.begin()
  socket = net.listen_udp(options.listen.host, options.listen.port)
  Console.line("listening on {options.listen}")
  was_told_to_stop =
    tasks.cancel_when(() => serve(socket, schedule), () => { _ = Signal.wait_for_term() })
  if was_told_to_stop { 0 } else { io.report(1, "doses: the socket failed") }
}
