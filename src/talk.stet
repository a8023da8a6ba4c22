// Turns one datagram into its reply.
import addr { Endpoint }
import json
import shared_state
import ./secrets { Secrets }
import ./state { Shared }
import ./wire { Refused, Reply, Request }

// Returns none if the datagram gets no reply.
pub fn answer(secrets: Secrets, sender: Endpoint, datagram: [u8]) -> Text? {
  request = json.decode<Request>(datagram) catch _ { return none }
  reply = run(request, secrets, sender, datagram) catch reason { :refused(Refused { reason }) }
  json.encode(reply)
}

fn run(request: Request, secrets: Secrets, sender: Endpoint, datagram: [u8]) -> Reply {
  match request {
    :join(join) => {
      ticket = secrets.ticket(sender, datagram)
      :welcome(shared_state.change(Shared, (state, _) => state.join(join, ticket)))
    }
  }
}
