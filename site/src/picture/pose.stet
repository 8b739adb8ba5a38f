// Where everything is at one instant, whether the sky is at rest or a turn is playing out.
import ../rules/district { District, Good }
import ../rules/game { Report }
import ../rules/sky { Sky, Spot, all_spots }
import ../rules/storm { Storm }
import ../rules/trade { Crossing, partners }
import ../rules/work { Work }

// `links` are the tiles whose doors line up with this district's.
pub data Piece {
  district: District,
  spot: Spot,
  row: F64,
  column: F64,
  links: List<Spot>,
  is_idle: Bool,
}

pub data Parcel { crossing: Crossing, progress: F64 }

pub data Pose {
  turns: F64,
  storm_column: F64,
  pieces: List<Piece>,
  parcels: List<Parcel> = [],
  work: List<Work> = [],
  work_progress: F64 = 0.0,
}

pub fn at_rest(sky: Sky, storm: Storm, turn: Int) -> Pose {
  pieces = all_spots().filter_map(spot => {
    district = try sky.at(spot)
    is_idle = not district.kind.works_in(sky.bands[spot.row].climate)
    Piece {
      district,
      spot,
      row: F64(spot.row),
      column: F64(spot.column),
      links: partners(sky, spot),
      is_idle,
    }
  })

  Pose { turns: F64(turn), storm_column: F64(storm.column), pieces }
}

const flight_seconds = 0.3

// When each stage of a turn ends, in seconds. A stage in which nothing happens takes no time.
pub data StageEnds { slide: F64, storm: F64, trade: F64, work: F64 }

pub fn stage_ends(report: Report) -> StageEnds {
  slide = 0.6
  storm = slide + (if report.blown == report.slid { 0.0 } else { 0.55 })
  trade =
    storm + (report.crossings.last().map(last => departure(report, last) + flight_seconds) else 0.0)
  StageEnds { slide, storm, trade, work: trade + (if report.work.is_empty() { 0.0 } else { 0.7 }) }
}

// A busy trade sends its waves closer together, so that it doesn't drag.
fn departure(report: Report, crossing: Crossing) -> F64 {
  waves = (report.crossings.last()?.wave else 0) + 1
  F64(crossing.wave) * min(0.12, 0.6 / F64(waves))
}

pub fn landing_time(report: Report, crossing: Crossing) -> F64 {
  stage_ends(report).storm + departure(report, crossing) + flight_seconds
}

fn eased(progress: F64) -> F64 { progress * progress * (3.0 - 2.0 * progress) }

// The pose `seconds` into the turn that `report` describes, which left the sky as `after`.
pub fn during(report: Report, after: Sky, turn: Int, seconds: F64) -> Pose {
  ends = stage_ends(report)
  if seconds < ends.slide { return sliding(report, turn, eased(seconds / ends.slide)) }
  if seconds < ends.storm {
    return blowing(report, turn, eased((seconds - ends.slide) / (ends.storm - ends.slide)))
  }

  if seconds < ends.trade { return trading(report, turn, seconds - ends.storm) }
  rest = at_rest(after, report.storm, turn)
  if seconds >= ends.work { return rest }
  Pose {
    ..rest,
    work: report.work,
    work_progress: (seconds - ends.trade) / (ends.work - ends.trade),
  }
}

// Doors between bands are shut while anything is moving.
fn adrift(sky: Sky, storm: Storm, turn: Int) -> Pose {
  var pose = at_rest(sky, storm, turn)
  for edit piece in pose.pieces {
    row = piece.spot.row
    piece.links.retain(link => link.row == row)
  }

  pose
}

fn sliding(report: Report, turn: Int, progress: F64) -> Pose {
  var pose = adrift(report.before, report.storm, turn)
  for edit piece in pose.pieces {
    piece.column += progress * F64(report.before.bands[piece.spot.row].speed)
  }

  pose.turns -= 1.0 - progress
  pose.storm_column -= (1.0 - progress) * F64(report.storm.drift)
  pose
}

fn blowing(report: Report, turn: Int, progress: F64) -> Pose {
  var pose = adrift(report.slid, report.storm, turn)
  for edit piece in pose.pieces {
    if report.blown.at(piece.spot) is not none { continue }

    // A thrown raft swings out the way that the storm spins.
    fall = F64(report.storm.across(piece.spot).row - piece.spot.row)
    piece.row += progress * fall
    piece.column -= 1.8 * progress * (1.0 - progress) * fall
  }

  pose
}

// The stores change as each crate lands.
fn trading(report: Report, turn: Int, seconds: F64) -> Pose {
  var sky = copy report.blown, parcels = List<Parcel>()
  for crossing in report.crossings {
    progress = (seconds - departure(report, crossing)) / flight_seconds
    if progress >= 1.0 {
      add_crates(edit sky, crossing.from, crossing.good, -1)
      add_crates(edit sky, crossing.to, crossing.good, 1)
    } else if progress >= 0.0 {
      parcels.push(Parcel { crossing, progress })
    }
  }

  Pose { ..at_rest(sky, report.storm, turn), parcels }
}

fn add_crates(edit sky: Sky, spot: Spot, good: Good, crates: Int) {
  sky.put(spot, sky.at(spot)?.with_more(good, crates))
}
