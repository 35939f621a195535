// How plans are compared: first by the crowding that they leave, and then by what they copy.
import ./load { Load }
import ./plan { Plan, Site, Volume }

// Creating a file takes about as long as copying this many bytes.
const bytes_per_file = 65_536.0

pub data Score { crowding: F64, effort: F64 }

pub fn Score.is_better_than(self, other: Score) -> Bool {
  @crowding < other.crowding or (@crowding == other.crowding and @effort < other.effort)
}

pub fn effort(copied: Load) -> F64 { F64(copied.bytes) + F64(copied.files) * bytes_per_file }

// A load as its share of the byte limit plus its share of the file limit, so that both measures
// weigh the same.
pub fn share(load: Load, limit: Load) -> F64 {
  fraction(load.bytes, limit.bytes) + fraction(load.files, limit.files)
}

fn fraction(part: Int, whole: Int) -> F64 {
  if part == 0 { 0.0 } else { F64(part) / F64(whole) }
}

// How far a volume with this load is above its target.
pub fn crowding(volume: Volume, load: Load) -> F64 {
  share(load.above(volume.target), volume.limit)
}

pub fn total_crowding(site: Site, loads: [Load]) -> F64 {
  var total = 0.0
  for at, volume in site.volumes { total += crowding(volume, loads[at]) }
  total
}

pub fn of(plan: Plan) -> Score {
  Score {
    crowding: total_crowding(plan.site, plan.final_loads()),
    effort: plan.moves.sum(move => effort(plan.site.groups[move.group].size)),
  }
}
