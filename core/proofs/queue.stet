part of queue

proof fn earlier_entries_count_for_nothing(
  ring: Ring<Entry>,
  before: Ring<Entry>,
  identity: Identity,
) {
  require follows(ring, before),
    every place in before.end..ring.end { ring.item(place).time() < identity.time.micros() }
  claim count_held(ring.items(), :with_identity(identity))
    == count_held(before.items(), :with_identity(identity))

  count = before.end - before.first
  prove count_held(ring.items()[count..], :with_identity(identity)) == 0
}
