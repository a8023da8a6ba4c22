// Rules that take more than one request to state. Nothing calls these, and each is proved to
// return true for every party.
part of party

// What's said in a pause or at the end is in the next status of anyone who is stopped with the
// group, unless they've moved or say that they already have it.
pub fn is_heard_when_stopped(
  edit party: Party,
  author: Str,
  seq: Seq,
  react: React,
  friend: Str,
  report_seq: Seq,
  report: Report,
) -> ProofOnly<Bool> fails nothing {
  claim result

  seat = party.find(author) else return proof_only(true)
  friends_seat = party.find(friend) else return proof_only(true)
  spec applies = (not party.has_done(author, seq)
    and party.stands_near(max(reach(party.viewers[seat].edition, react.position), 0))
    and party.stopped_with(party.viewers[friends_seat]) == report.position
    and report.got.is_empty())

  party.act(author, seq, :react(react)) catch _ { return proof_only(true) }
  prove party.find(friend) == friends_seat
  status = party.report(friend, report_seq, report) catch _ { return proof_only(true) }
  proof_only(if applies { status.reactions.first()?.text == react.text })
}
