// The connection to one rig's controller.
import addr
import error
import net
import settings
import streams
import tasks
import ./protocol { Request, Status }

// Far more than a status needs. It keeps a babbling controller from using up the memory.
const max_reply_bytes = 64 * 1024

// A firewall may forget an idle connection without telling either end.
const max_idle = 10s

// Every rig's start waits for the slowest lookup.
const max_lookup = 2s

pub type Controller { peer: settings.Peer, connection: Connection? = none, last_id: Int = 0 }

type Connection { socket: net.Conn, lines: streams.LineReader, used_at: MonotonicTime }

// `canceled` says nothing about the controller: the caller stopped waiting.
pub type Reply = status(Status) | missed(why: Text) | canceled

// Returns where a connection to `peer` may lead, or nothing if its name can't be looked up now.
pub fn endpoints(peer: settings.Peer) -> List<addr.Endpoint> {
  :ok(addresses) = tasks.limit_waits(max_lookup, () => Dns.lookup(peer.host)) else return []
  addresses.map(address => addr.Endpoint { address, port: u16(peer.port.number()) })
}

pub fn Controller.new(peer: settings.Peer) -> Controller { Controller { peer } }

// Sends one request, and connects first if it has to. Without a reply, the request may or
// may not have taken effect.
pub fn Controller.ask(edit self, request: Request, time_limit: Duration) -> Reply {
  @last_id = @last_id +% 1
  status = tasks.limit_waits(time_limit, () => @exchange(request)) catch e {
    return if tasks.is_canceled() { :canceled } else { :missed("{e}") }
  }

  :status(status)
}

// Only a connection that has worked is kept, since any other may be dead or hold a late reply.
fn Controller.exchange(edit self, request: Request) -> Status {
  if @connection.take() is some(kept) and Clock.monotonic() - kept.used_at <= max_idle {
    // If the controller has hung up, the request is sent again. Its revision makes that safe.
    status = @exchange_on(kept, request) catch error.Error { cause: :gone, .. } { none }
    if status is some(heard) { return heard }
  }

  connection = Connection {
    socket: net.connect(@peer.host, @peer.port),
    lines: streams.LineReader.new_fail_fast(max_reply_bytes),
    used_at: Clock.monotonic(),
  }

  @exchange_on(connection, request) else fail error.other("it hung up")
}

// Returns none if the controller has closed the connection.
fn Controller.exchange_on(edit self, take connection: Connection, request: Request) -> Status? {
  connection.socket.add(protocol.request_line(@last_id, request))
  if not connection.socket.next_line(edit connection.lines) { return none }
  status = protocol.parse_reply(@last_id, connection.lines.line())
    else fail error.other("its reply isn't a status for this request")
  connection.used_at = Clock.monotonic()
  @connection = connection
  status
}
