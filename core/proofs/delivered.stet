part of delivered

// The packet is now its origin's latest, and the other origins' packets are just as they were.
spec fn Delivered.has_added(self, before: Delivered, origin: Origin, sent: Sent) -> Bool {
  follows(@direct, before.direct, origin is :direct, sent)
    and follows(@rescued, before.rescued, origin is :rescued, sent)
    and follows(@voted, before.voted, origin is :voted, sent)
}

spec fn follows(after: Recent, before: Recent, is_added: Bool, sent: Sent) -> Bool {
  if is_added {
    after.history == before.history + [sent] and after.latest() == sent.time
  } else {
    after.is_just_like(before)
  }
}

// Each packet is in one origin's history, and those have no others.
spec fn are_shared_out(packets: [Sent], direct: [Sent], rescued: [Sent], voted: [Sent]) -> Bool {
  opaque

  (every sent in direct { packets.get(sent.number) == sent })
    and (every sent in rescued { packets.get(sent.number) == sent })
    and (every sent in voted { packets.get(sent.number) == sent })
    and every sent in packets { direct.has(sent) or rescued.has(sent) or voted.has(sent) }
}

spec fn has_none_like(history: [Sent], bytes: [u8], time: Int, window: Int) -> Bool {
  every other in history { not is_same(other, bytes, time - window, time + window) }
}

proof fn packet_is_new(
  packets: [Sent],
  direct: [Sent],
  rescued: [Sent],
  voted: [Sent],
  sent: Sent,
  window: Int,
) {
  require are_shared_out(packets, direct, rescued, voted), has_no_duplicates(packets, window)
  require sent.number == packets.size
  require has_none_like(direct, sent.bytes, sent.time, window),
    has_none_like(rescued, sent.bytes, sent.time, window),
    has_none_like(voted, sent.bytes, sent.time, window)
  claim are_shared_out(packets + [sent], direct + [sent], rescued, voted)
  claim are_shared_out(packets + [sent], direct, rescued + [sent], voted)
  claim are_shared_out(packets + [sent], direct, rescued, voted + [sent])
  claim has_no_duplicates(packets + [sent], window)
}
