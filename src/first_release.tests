// A workout's file as the first release saved it, with no limit on its length or its heart rates.
import bytes { Bytes }
import codec
import sha256
import ./workout { Key }

data Reading { at: Int, bpm: Int }
data Workout { start: Int, end: Int, key: Key, readings: List<Reading> }
Workout is Bytes { is_saved = true }

pub fn path(key: Key) -> Text {
  "data/{key.tracker.name}/{codec.hex(sha256.sha256(key.id))}.workout"
}

// Each reading is a time and a heart rate.
pub fn file(key: Key, start: Int, end: Int, readings: [(Int, Int)]) -> List<u8> {
  bytes.encode(Workout {
    start,
    end,
    key,
    readings: readings.map(((at, bpm)) => Reading { at, bpm }),
  })
}

// That release itself wrote these bytes.
pub fn sample() -> List<u8> {
  hex = "84241ff4613b9f79a01b4cb13c6b1b10b13c6ba102ad42246b1b10b13c6b19ffff82d85dcd7b4163c09fed"
  codec.from_hex(hex) else panic("it isn't hex")
}

test "these files are just like the first release's" {
  start = 1_799_139_600
  expect file(Key { tracker: :watch, id: "c" }, start, start + 60, [(start, 65535)]) == sample()
}
