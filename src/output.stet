// A converted card as JSON.
import json { Json }
import ./cards { Converted }
import ./depths { Depth }

pub data Record {
  card: Text,
  horizons: List<HorizonRecord>,
  shared_intervals: List<IntervalRecord>,
}

pub data HorizonRecord {
  label: Text,
  top_cm: Depth,
  bottom_cm: Depth,
  color: Text?,
  texture: Text?,
  notes: Text?,
}

pub data IntervalRecord { top_cm: Depth, bottom_cm: Depth, horizons: List<Text> }

Record is Json
HorizonRecord is Json { writes_null = true }
IntervalRecord is Json

// Returns one line, without its line break.
pub fn to_json(converted: Converted) -> Text {
  spec profile = converted.profile

  // Whoever reads the JSON gets the profile's own labels and depths, in its order.
  claim json.try_decode<Record>(result) is some(record)
    and record.horizons.size == profile.horizons.size
    and (every at, horizon in profile.horizons {
      record.horizons[at].label == horizon.label
        and record.horizons[at].top_cm == horizon.span.top
        and record.horizons[at].bottom_cm == horizon.span.bottom
    })
    and record.shared_intervals.size == profile.intervals.size
    and every at, interval in profile.intervals {
      record.shared_intervals[at].top_cm == interval.span.top
        and record.shared_intervals[at].bottom_cm == interval.span.bottom
        and record.shared_intervals[at].horizons == interval.members.map(member => member.label)
    }

  json.encode(Record {
    card: converted.name,
    horizons: converted.profile.horizons.map(horizon => HorizonRecord {
      label: horizon.label,
      top_cm: horizon.span.top,
      bottom_cm: horizon.span.bottom,
      color: horizon.description.color,
      texture: horizon.description.texture,
      notes: horizon.description.notes,
    }),
    shared_intervals: converted.profile.intervals.map(interval => IntervalRecord {
      top_cm: interval.span.top,
      bottom_cm: interval.span.bottom,
      horizons: interval.members.map(member => member.label),
    }),
  })
}
