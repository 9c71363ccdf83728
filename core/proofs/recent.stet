part of recent

spec fn remembers(known: Known, sent: Sent) -> Bool {
  known.packet_number == sent.number
    and known.time == sent.time
    and known.bytes.bytes() == sent.bytes
}

// The packet is noted as heard by this gateway.
spec fn Packets.records(self, known: Known, gateway: Gateway) -> Bool {
  known.gateway_bits & gateway_bit(gateway) != 0 and @is_in_chain(known.last_hearing, gateway)
}

spec fn Packets.is_in_chain(self, last: Int, gateway: Gateway) -> Bool {
  decreases max(last + 1, 0)

  if last < @hearings.first or last >= @hearings.end { return false }
  @hearings.item(last).gateway == gateway or @is_in_chain(@hearings.item(last).previous, gateway)
}
