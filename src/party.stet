// One group of friends, and the rules that involve all of them.
import ./secrets
import ./wire { Name, Refusal }

const max_viewers = 16

type Viewer { token: Text, name: Name }

pub type Party { viewers: List<Viewer> = [] }

pub fn Party.new() -> Party { Party {} }

fn Party.find(self, token: Str) -> Int? {
  @viewers.find_where(viewer => secrets.is_same(token, viewer.token))
}

// Joining again with the same token changes nothing.
pub fn Party.join(edit self, token: Str, name: Name) {
  if @find(token) is not none { return }
  if @viewers.size >= max_viewers { fail Refusal.party_full }
  @viewers.push(Viewer { token, name })
}
