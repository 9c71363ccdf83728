// What it means to solve for a packet's disputed bits, with no mention of equations. Only claims
// use this.
import ./checksum { CrcModel }
import ./division { column_of, is_packet, syndrome_of }
import ./elimination { Solutions, has_two_solutions, is_chosen, is_solution, xor_columns }
import ./packed { with_flip }
import ./words { byte_at }

part proofs/puzzle

// The mask has a 1 at each bit of `first` that may be flipped.
pub spec data Puzzle { model: CrcModel, first: List<u8>, mask: List<u8> }

// Any bytes at all.
pub spec data Candidate { bytes: List<u8> }

pub spec fn Puzzle.allows(self, packet: [u8]) -> Bool {
  packet.size == @first.size
    and every at, byte in packet { (byte ^ @first[at]) & ~byte_at(@mask, at) == 0 }
}

pub spec fn Puzzle.is_solved_by(self, packet: [u8]) -> Bool {
  @allows(packet) and is_packet(@model, packet)
}

pub spec fn Puzzle.is_solved_only_by(self, packet: [u8]) -> Bool {
  @is_solved_by(packet) and every other: Candidate {
    if @is_solved_by(other.bytes) { other.bytes == packet }
  }
}

pub spec fn Puzzle.has_no_solution(self) -> Bool {
  every candidate: Candidate { not @is_solved_by(candidate.bytes) }
}

pub spec fn Puzzle.is_ambiguous(self) -> Bool {
  any first: Candidate {
    any second: Candidate {
      first.bytes != second.bytes and @is_solved_by(first.bytes) and @is_solved_by(second.bytes)
    }
  }
}
