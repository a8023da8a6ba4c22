// Turns one datagram into its reply.
//
// A sender's address can be forged. So a request has to carry the cookie for its address, which
// only someone who receives datagrams there can know.
import addr { Endpoint }
import json
import shared_state
import tasks
import server/config
import server/rate
import ./party { Action }
import ./secrets { Secrets }
import ./state { Shared, State }
import ./wire { Caller, Envelope, Heading, Invalid, Refusal, Refused, Reply, Request, Retry }

// A player sends about four a second, and many may share an address.
const requests = rate.Rate { name: "requests", n: 2000, burst: 2000 }

const max_detail_size = 160

// Reports are never refused for want of memory, so room is kept for what they add, and for the
// copies that a change makes.
const spare_memory = 4 << 20

fn has_cookie(secrets: Secrets, sender: Endpoint, datagram: [u8]) -> Bool {
  claim result
    == (json.decode<Envelope>(datagram) returns sent and sent.cookie == secrets.cookie(sender))

  envelope = json.decode<Envelope>(datagram) catch _ { return false }
  secrets.is_cookie(sender, envelope.cookie)
}

// The unit that quotas apply to: an IPv4 address, or the IPv6 network that one household gets.
fn household(sender: Endpoint) -> addr.Addr {
  match sender.address.unmapped() {
    :v4(address) => :v4(address)
    :v6(network, _) => :v6(network, 0)
  }
}

// Returns none if the datagram gets no reply.
pub fn answer(secrets: Secrets, sender: Endpoint, datagram: [u8]) -> Text? {
  // A forged request is never carried out, and its victim gets no more bytes than the forger sent.
  claim if not has_cookie(secrets, sender, datagram) {
    run never called and (if result is some(reply) { reply.size <= datagram.size })
  }

  // What's carried out is the datagram's own request, once, and the reply is what came of it.
  claim run.calls.size <= 1
  claim before run(request, key, from, bytes) {
    json.decode<Request>(datagram) returns sent
      and identical(request, sent)
      and key == secrets
      and from == sender
      and bytes == datagram
  }

  claim every run returned reply { result == json.encode(reply) }
  claim every run(request) failed reason {
    result == json.encode(Reply.refused(Refused { reason, seq: request.seq() }))
  }

  // A request that has its cookie is dropped only if its address is over its rate.
  claim if has_cookie(secrets, sender, datagram) and json.decode<Request>(datagram) returns _ {
    run called or rate.spend returned false
  }

  if not has_cookie(secrets, sender, datagram) { return offer_cookie(secrets, sender, datagram) }
  if not rate.spend(requests, "{household(sender)}", 1) { return none }

  request = json.decode<Request>(datagram) catch e {
    return json.encode(Reply.invalid(Invalid { detail: "{e}".first_bytes(max_detail_size) }))
  }

  reply = run(request, secrets, sender, datagram) catch reason {
    :refused(Refused { reason, seq: request.seq() })
  }

  json.encode(reply)
}

// A request with nothing else wrong may leave out the cookie that it doesn't have yet.
fn is_request(datagram: [u8]) -> Bool {
  json.find_read_error<Heading>(datagram) is none or json.find_read_error<Request>(datagram) is none
}

fn offer_cookie(secrets: Secrets, sender: Endpoint, datagram: [u8]) -> Text? {
  // Answer only requests. Two servers that answered each other's replies would never stop.
  if not is_request(datagram) { return none }
  reply = json.encode(Reply.retry(Retry { cookie: secrets.cookie(sender) }))
  if reply.size <= datagram.size { reply } else { none }
}

spec fn is_press(request: Request, caller: Caller, action: Action) -> Bool {
  match action {
    :play => request is :play(asker) and asker == caller
    :pause => request is :pause(asker) and asker == caller
    :seek(seek) => request is :seek(it) and it.caller.value == caller and it.body.value == seek
    :skip(skip) => request is :skip(it) and it.caller.value == caller and it.body.value == skip
    :react(react) => request is :react(it) and it.caller.value == caller and it.body.value == react
  }
}

fn run(request: Request, secrets: Secrets, sender: Endpoint, datagram: [u8]) -> Reply {
  // The state is asked just what the request asks.
  claim before State.report(_, caller, report) {
    request is :report(asked) and caller == asked.caller.value and report == asked.body.value
  }

  claim before State.act(_, caller, action) { is_press(request, caller, action) }
  claim before State.leave(_, caller) { request is :leave(asked) and caller == asked }
  claim before State.join(_, join, ticket) {
    request is :join(asked)
      and join == asked
      and last Secrets.ticket(secrets, sender, datagram) returned given
      and ticket == given
  }

  // It's told the truth about memory.
  claim before State.join(has_memory: told) {
    last config.has_memory_for_growth returned found and told == found
  }

  claim before State.act(has_memory: told) {
    last config.has_memory_for_growth returned found and told == found
  }

  // That's done in one change, and the reply or the refusal is the state's own.
  claim shared_state.change.calls.size <= 1
  claim succeeds or shared_state.change failed
  claim if succeeds {
    match request {
      :join(_) => last State.join returned welcome and result == :welcome(welcome)
      :leave(_) => last State.leave returned done and result == :done(done)
      :report(_) => last State.report returned status and result == :status(status)
      :play(_) | :pause(_) | :seek(_) | :skip(_) | :react(_) =>
        last State.act returned done and result == :done(done)
    }
  }

  match request {
    :join(join) => {
      ticket = secrets.ticket(sender, datagram)
      has_memory = config.has_memory_for_growth(spare_memory)
      :welcome(
        shared_state.change(
          Shared,
          (state, _) => state.join(join, ticket, household(sender), now(), has_memory),
        )
      )
    }
    :leave(caller) => :done(shared_state.change(Shared, (state, _) => state.leave(caller, now())))
    :report(report) => :status(shared_state.change(Shared, (state, _) => {
      state.report(report.caller.value, report.body.value, now())
    }))
    :play(caller) => act(caller, :play)
    :pause(caller) => act(caller, :pause)
    :seek(seek) => act(seek.caller.value, :seek(seek.body.value))
    :skip(skip) => act(skip.caller.value, :skip(skip.body.value))
    :react(react) => act(react.caller.value, :react(react.body.value))
  }
}

fn act(caller: Caller, action: Action) -> Reply {
  has_memory = config.has_memory_for_growth(spare_memory)
  :done(shared_state.change(Shared, (state, _) => state.act(caller, action, now(), has_memory)))
}

// Runs until it's canceled.
pub fn forget_idle_parties() {
  while tasks.sleep(1m) is :woke {
    shared_state.change(Shared, (state, _) => state.forget_idle_parties(now()))
  }
}

// The server's clock, in milliseconds. Read it inside a change, so that changes see it in order.
fn now() -> Size { Clock.monotonic_micros() / 1000 }
