// The notes that go with a move, and with a turn's playback.
import ./picture/pose { landing_time, stage_ends }
import ./rules/game { Report }

// `at` and `length` are in seconds, and `pitch` is in semitones above middle C.
pub data Note { at: F64, pitch: Int, length: F64 }

// Any notes of a pentatonic scale sound well together.
const scale: List<Int> = [0, 2, 4, 7, 9, 12, 14, 16, 19, 21]

// For any move but a turn.
pub const move_made: List<Note> = [
  Note { at: 0.0, pitch: -5, length: 0.25 },
  Note { at: 0.07, pitch: 2, length: 0.4 },
]

// The storm rumbles, each wave of crates climbs the scale, and a star rings.
pub fn tune_of(report: Report) -> List<Note> {
  ends = stage_ends(report)
  var notes = List<Note>()
  if report.blown != report.slid { notes.push(Note { at: ends.slide, pitch: -17, length: 0.9 }) }
  for crossing in report.crossings {
    note = Note {
      at: landing_time(report, crossing),
      pitch: scale[crossing.wave % scale.size],
      length: 0.22,
    }

    if notes.last() != note { notes.push(note) }
  }

  if report.work.any(work => work.deed == :star) {
    for step, pitch in [19, 24, 28] {
      notes.push(Note { at: ends.trade + 0.12 * F64(step), pitch, length: 1.3 })
    }
  }

  notes
}
