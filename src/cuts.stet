// How much of each tag a lane's rows show, and whether that's enough to tell them apart.
import ./clashes
import ./lanes { Lane }
import ./plans { Plan }
import ./samples { Name, Sample }
import ./sequencer { TagLength }
import ./sheet_format { has_rows_apart, index2_in, index_in, keeps_rows_apart, rows_are_apart }

// A sheet's indexes are cut to the agreed lengths, or further, so that each lane's are even.
pub type Cut = agreed | even

// The most letters that a row's Index and Index2 may have.
pub data Lengths { index: TagLength, index2: Size }

pub fn lengths_in(lane: Lane, cut: Cut) -> Lengths {
  claim every member in lane.members {
    member.tag.first_items(result.index) == index_in(lane, member, cut)
      and member.tag2.first_items(result.index2) == index2_in(lane, member, cut)
  }

  var lengths = Lengths {
    index: lane.settings.tag.length,
    index2: lane.settings.tag2?.length else 0,
  }

  if cut is :agreed { return lengths }
  spec agreed = lengths
  for at, member in lane.members {
    invariant lengths.index <= agreed.index and lengths.index2 <= agreed.index2
    invariant every seen in lane.members[..at] {
      lengths.index <= seen.tag.size and lengths.index2 <= seen.tag2.size
    }

    invariant lengths.index == agreed.index
      or any seen in lane.members { lengths.index == seen.tag.size }
    invariant lengths.index2 == agreed.index2
      or any seen in lane.members { lengths.index2 == seen.tag2.size }

    lengths.index = min(lengths.index, member.tag.size)
    lengths.index2 = min(lengths.index2, member.tag2.size)
  }

  lengths
}

// Two samples that could be confused on an even sheet, and their lane's number on it.
pub data CutClash { lane: Int, first: Name, second: Name }

// An even cut may drop the very letters that set two samples apart at the agreed lengths.
pub fn find_clash(plan: Plan) -> CutClash? {
  claim (result is none) == keeps_rows_apart(plan, :even)
  claim if result is some(clash) { clash.is_true_of(plan) }

  for at, lane in plan.lanes {
    if find_clash_in(lane) is some((first, second)) {
      return CutClash {
        lane: at + 1,
        first: lane.members[first].name,
        second: lane.members[second].name,
      }
    }
  }

  none
}

// Returns two members' positions, the earlier one first.
fn find_clash_in(lane: Lane) -> (Int, Int)? {
  claim match result {
    some((i, j)) => 0 <= i < j < lane.members.size
      and not rows_are_apart(lane, lane.members[i], lane.members[j], :even)
    none => has_rows_apart(lane, :even)
  }

  lengths = lengths_in(lane, :even)
  shortened = lane.members.map(member => Sample {
    ..member,
    tag: member.tag.first_items(lengths.index),
    tag2: member.tag2.first_items(lengths.index2),
  })

  clashes.find(shortened, lane.settings, only: none, max_listed: 1).listed.first()
}

pub spec fn CutClash.is_true_of(self, plan: Plan) -> Bool {
  lane = plan.lanes.get(@lane - 1) else return false
  any j in 0..lane.members.size {
    any i in 0..j {
      lane.members[i].name == @first
        and lane.members[j].name == @second
        and not rows_are_apart(lane, lane.members[i], lane.members[j], :even)
    }
  }
}
