// How much of each tag a lane's rows show, and whether that's enough to tell them apart.
import ./clashes
import ./lanes { Lane }
import ./plans { Plan }
import ./samples { Name, Sample }
import ./sequencer { TagLength }

// A sheet's indexes are cut to the agreed lengths, or further, so that each lane's are even.
pub type Cut = agreed | even

// The most letters that a row's Index and Index2 may have.
pub data Lengths { index: TagLength, index2: Size }

pub fn lengths_in(lane: Lane, cut: Cut) -> Lengths {
  var lengths = Lengths {
    index: lane.settings.tag.length,
    index2: lane.settings.tag2?.length else 0,
  }

  if cut is :agreed { return lengths }
  for member in lane.members {
    lengths.index = min(lengths.index, member.tag.size)
    lengths.index2 = min(lengths.index2, member.tag2.size)
  }

  lengths
}

// Two samples that could be confused on an even sheet. Lanes are numbered from 1, as they are
// there.
pub data CutClash { lane: Int, first: Name, second: Name }

// A plan keeps its samples apart at the agreed lengths, but an even cut may drop the letters that
// do.
pub fn find_clash(plan: Plan) -> CutClash? {
  for at, lane in plan.lanes {
    if find_clash_in(lane) is some((first, second)) {
      return CutClash {
        lane: at + 1,
        first: lane.members[first].name,
        second: lane.members[second].name,
      }
    }
  }

  none
}

// Returns two members' positions, the earlier one first.
fn find_clash_in(lane: Lane) -> (Int, Int)? {
  lengths = lengths_in(lane, :even)
  shortened = lane.members.map(member => Sample {
    ..member,
    tag: member.tag.first_items(lengths.index),
    tag2: member.tag2.first_items(lengths.index2),
  })

  clashes.find(shortened, lane.settings, only: none, max_listed: 1).listed.first()
}
