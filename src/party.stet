// One group of friends, and the rules that involve all of them.
import ./edition { Edition }
import ./secrets
import ./wire { Name, Refusal }

const max_viewers = 16

// Two encodings of one film may differ by a few frames. More than this means another film, or an
// insert that wasn't declared.
const max_length_difference = 1000

type Viewer { token: Text, name: Name, edition: Edition }

pub type Party { story_length: Int, viewers: List<Viewer> = [] }

pub fn Party.new(story_length: Int) -> Party { Party { story_length } }

fn Party.find(self, token: Str) -> Int? {
  @viewers.find_where(viewer => secrets.is_same(token, viewer.token))
}

// Joining again with the same token changes nothing.
pub fn Party.join(edit self, token: Str, name: Name, edition: Edition) {
  if @find(token) is not none { return }
  if @viewers.size >= max_viewers { fail Refusal.party_full }
  if (edition.story_length() - @story_length).abs() > max_length_difference {
    fail Refusal.different_story
  }

  @viewers.push(Viewer { token, name, edition })
}
