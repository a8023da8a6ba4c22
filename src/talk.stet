// Turns one datagram into its reply.
//
// A sender's address can be forged. So a request has to carry the cookie for its address, which
// only someone who receives datagrams there can know.
import addr { Endpoint }
import json
import shared_state
import tasks
import server/config
import server/rate
import ./party { Action }
import ./secrets { Secrets }
import ./state { Shared }
import ./wire { Caller, Envelope, Heading, Invalid, Refusal, Refused, Reply, Request, Retry }

// A player sends about four a second, and many may share an address.
const requests = rate.Rate { name: "requests", n: 2000, burst: 2000 }

const max_detail_size = 160

fn has_cookie(secrets: Secrets, sender: Endpoint, datagram: [u8]) -> Bool {
  claim result
    == (json.decode<Envelope>(datagram) returns sent and sent.cookie == secrets.cookie(sender))

  envelope = json.decode<Envelope>(datagram) catch _ { return false }
  secrets.is_cookie(sender, envelope.cookie)
}

// The unit that quotas apply to: an IPv4 address, or the IPv6 network that one household gets.
fn household(sender: Endpoint) -> addr.Addr {
  match sender.address.unmapped() {
    :v4(address) => :v4(address)
    :v6(network, _) => :v6(network, 0)
  }
}

// Returns none if the datagram gets no reply.
pub fn answer(secrets: Secrets, sender: Endpoint, datagram: [u8]) -> Text? {
  // A forged request is never carried out, and its victim gets no more bytes than the forger sent.
  claim if not has_cookie(secrets, sender, datagram) {
    run never called and (if result is some(reply) { reply.size <= datagram.size })
  }

  if not has_cookie(secrets, sender, datagram) { return offer_cookie(secrets, sender, datagram) }
  if not rate.spend(requests, "{household(sender)}", 1) { return none }

  request = json.decode<Request>(datagram) catch e {
    return json.encode(Reply.invalid(Invalid { detail: "{e}".first_bytes(max_detail_size) }))
  }

  reply = run(request, secrets, sender, datagram) catch reason {
    :refused(Refused { reason, seq: request.seq() })
  }

  json.encode(reply)
}

// A request with nothing else wrong may leave out the cookie that it doesn't have yet.
fn is_request(datagram: [u8]) -> Bool {
  json.find_read_error<Heading>(datagram) is none or json.find_read_error<Request>(datagram) is none
}

fn offer_cookie(secrets: Secrets, sender: Endpoint, datagram: [u8]) -> Text? {
  // Answer only requests. Two servers that answered each other's replies would never stop.
  if not is_request(datagram) { return none }
  reply = json.encode(Reply.retry(Retry { cookie: secrets.cookie(sender) }))
  if reply.size <= datagram.size { reply } else { none }
}

fn run(request: Request, secrets: Secrets, sender: Endpoint, datagram: [u8]) -> Reply {
  if request is :join(_) | :react(_) and not config.has_memory_for_growth() {
    fail Refusal.server_full
  }

  match request {
    :join(join) => {
      ticket = secrets.ticket(sender, datagram)
      :welcome(
        shared_state.change(
          Shared,
          (state, _) => state.join(join, ticket, household(sender), now()),
        )
      )
    }
    :leave(caller) => :done(shared_state.change(Shared, (state, _) => state.leave(caller, now())))
    :report(report) => :status(shared_state.change(Shared, (state, _) => {
      state.report(report.caller.value, report.body.value, now())
    }))
    :play(caller) => act(caller, :play)
    :pause(caller) => act(caller, :pause)
    :seek(seek) => act(seek.caller.value, :seek(seek.body.value))
    :skip(skip) => act(skip.caller.value, :skip(skip.body.value))
    :react(react) => act(react.caller.value, :react(react.body.value))
  }
}

fn act(caller: Caller, action: Action) -> Reply {
  :done(shared_state.change(Shared, (state, _) => state.act(caller, action, now())))
}

// Runs until it's canceled.
pub fn forget_idle_parties() {
  while tasks.sleep(1m) is :woke {
    shared_state.change(Shared, (state, _) => state.forget_idle_parties(now()))
  }
}

// The server's clock, in milliseconds. Read it inside a change, so that changes see it in order.
fn now() -> Size { Clock.monotonic_micros() / 1000 }
