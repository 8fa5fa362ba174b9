// What the staff's screens work out from a hall's Detail.
import ../../src/halls { Detail }
import ../../src/stamp { Stamp }

// The saved revision differs from the plan in force.
pub fn has_changes(hall: Detail) -> Bool { hall.status is not :settled | :unplanned }

pub fn revision_number(hall: Detail) -> Int { hall.approvals + 1 }

pub fn stamp_of(hall: Detail) -> Stamp { Stamp { hall_id: hall.id, version: hall.version } }
