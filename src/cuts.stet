// How much of each tag a lane's rows show.
import ./lanes { Lane }
import ./sequencer { TagLength }

// A sheet's indexes are cut to the agreed lengths, or further, so that each lane's are even.
pub type Cut = agreed | even

// The most letters that a row's Index and Index2 may have.
pub data Lengths { index: TagLength, index2: Size }

pub fn lengths_in(lane: Lane, cut: Cut) -> Lengths {
  var lengths = Lengths {
    index: lane.settings.tag.length,
    index2: lane.settings.tag2?.length else 0,
  }

  if cut is :agreed { return lengths }
  for member in lane.members {
    lengths.index = min(lengths.index, member.tag.size)
    lengths.index2 = min(lengths.index2, member.tag2.size)
  }

  lengths
}
