// The connection to one rig's controller.
import error
import net
import settings
import streams
import tasks
import ./protocol { Request, Status }

// Far more than a status needs. It keeps a babbling controller from using up the memory.
const max_reply_bytes = 64 * 1024

pub type Controller { peer: settings.Peer, connection: Connection? = none, last_id: Int = 0 }

type Connection { socket: net.Conn, lines: streams.LineReader }

// `canceled` says nothing about the controller: the caller stopped waiting.
pub type Reply = status(Status) | missed(why: Text) | canceled

pub fn Controller.new(peer: settings.Peer) -> Controller { Controller { peer } }

// Sends one request, and connects first if it has to. Without a reply, the request may or
// may not have taken effect.
pub fn Controller.ask(edit self, request: Request, time_limit: Duration) -> Reply {
  @last_id = @last_id +% 1
  status = tasks.limit_waits(time_limit, () => @exchange(request)) catch e {
    return if tasks.is_canceled() { :canceled } else { :missed("{e}") }
  }

  :status(status)
}

// Only a connection that has worked is kept, since any other may be dead or hold a late reply.
fn Controller.exchange(edit self, request: Request) -> Status {
  var connection = @connection.take() else Connection {
    socket: net.connect(@peer.host, @peer.port),
    lines: streams.LineReader.new_fail_fast(max_reply_bytes),
  }

  connection.socket.add(protocol.request_line(@last_id, request))
  if not connection.socket.next_line(edit connection.lines) { fail error.other("it hung up") }
  status = protocol.parse_reply(@last_id, connection.lines.line())
    else fail error.other("its reply isn't a status for this request")
  @connection = connection
  status
}
