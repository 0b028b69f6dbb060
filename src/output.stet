// A converted card as JSON.
import json { Json }
import ./cards { Converted }
import ./depths { Depth }

pub data Record {
  card: Text,
  horizons: List<HorizonRecord>,
  shared_intervals: List<IntervalRecord>,
}

pub data HorizonRecord {
  label: Text,
  top_cm: Depth,
  bottom_cm: Depth?,
  continues: Bool = false,  // This is only written when it's true.
  color: Text?,
  texture: Text?,
  notes: Text?,
}

pub data IntervalRecord { top_cm: Depth, bottom_cm: Depth, horizons: List<Text> }

Record is Json

HorizonRecord is Json {
  writes_null = true
  omits_defaults = true
}

IntervalRecord is Json

// The record has the card's name, and all of each horizon and interval, in the profile's order.
pub spec fn Record.tells(self, converted: Converted) -> Bool {
  profile = converted.profile
  @card == converted.name
    and @horizons.size == profile.horizons.size
    and (every at, horizon in profile.horizons {
      @horizons[at].label == horizon.label
        and @horizons[at].top_cm == horizon.span.top
        and (if @horizons[at].bottom_cm is some(bottom) {
          bottom == horizon.span.bottom and horizon.span.top < bottom
        } else {
          horizon.span.top == horizon.span.bottom
        })
        and @horizons[at].continues == horizon.span.continues
        and @horizons[at].color == horizon.description.color
        and @horizons[at].texture == horizon.description.texture
        and @horizons[at].notes == horizon.description.notes
    })
    and @shared_intervals.size == profile.intervals.size
    and every at, interval in profile.intervals {
      @shared_intervals[at].top_cm == interval.span.top
        and @shared_intervals[at].bottom_cm == interval.span.bottom
        and @shared_intervals[at].horizons == interval.members.map(member => member.label)
    }
}

// Returns just what's printed for the card, with the line break at its end.
pub fn to_json(converted: Converted, is_pretty: Bool) -> Text {
  // Whoever reads the JSON gets the whole card, whether it's indented or not.
  claim json.try_decode<Record>(result) is some(record) and record.tells(converted)

  // Without indenting, it's one line.
  claim result.ends_with("\n")
  claim if not is_pretty { not result.bytes[..result.size - 1].has('\n') }

  line = json.encode(to_record(converted))
  text = if is_pretty { json.pretty(line) } else { line }
  "{text}\n"
}

fn to_record(converted: Converted) -> Record {
  Record {
    card: converted.name,
    horizons: converted.profile.horizons.map(horizon => HorizonRecord {
      label: horizon.label,
      top_cm: horizon.span.top,
      bottom_cm: if horizon.span.is_only_a_top() { none } else { horizon.span.bottom },
      continues: horizon.span.continues,
      color: horizon.description.color,
      texture: horizon.description.texture,
      notes: horizon.description.notes,
    }),
    shared_intervals: converted.profile.intervals.map(interval => IntervalRecord {
      top_cm: interval.span.top,
      bottom_cm: interval.span.bottom,
      horizons: interval.members.map(member => member.label),
    }),
  }
}
