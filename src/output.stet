// A converted card as JSON. Its depths are in centimeters: each is a Depth if it was typed that
// way, and Centimeters if it was typed in inches.
import json { Json }
import ./centimeters { Centimeters }
import ./conversion { Converted }
import ./depths { Depth }

pub data Record<Cm> {
  card: Text,
  horizons: List<HorizonRecord<Cm>>,
  shared_intervals: List<IntervalRecord<Cm>>,
}

pub data HorizonRecord<Cm> {
  label: Text,
  top_cm: Cm,
  bottom_cm: Cm?,
  continues: Bool = false,  // This is only written when it's true.
  color: Text?,
  texture: Text?,
  notes: Text?,
}

pub data IntervalRecord<Cm> { top_cm: Cm, bottom_cm: Cm, horizons: List<Text> }

Record<Cm: Json> is Json

HorizonRecord<Cm: Json> is Json {
  writes_null = true
  omits_defaults = true
}

IntervalRecord<Cm: Json> is Json

// The record has the card's name, and all of each horizon and interval, in the profile's order.
pub spec fn Record.tells(self, converted: Converted, is_worth: fn(Cm, Depth) -> Bool) -> Bool {
  profile = converted.profile
  @card == converted.name
    and @horizons.size == profile.horizons.size
    and (every at, horizon in profile.horizons {
      @horizons[at].label == horizon.label
        and is_worth(@horizons[at].top_cm, horizon.span.top)
        and (if @horizons[at].bottom_cm is some(bottom) {
          is_worth(bottom, horizon.span.bottom) and horizon.span.top < horizon.span.bottom
        } else {
          horizon.span.top == horizon.span.bottom
        })
        and @horizons[at].continues == horizon.span.continues
        and @horizons[at].color == horizon.description.color
        and @horizons[at].texture == horizon.description.texture
        and @horizons[at].notes == horizon.description.notes
    })
    and @shared_intervals.size == profile.intervals.size
    and every at, interval in profile.intervals {
      is_worth(@shared_intervals[at].top_cm, interval.span.top)
        and is_worth(@shared_intervals[at].bottom_cm, interval.span.bottom)
        and @shared_intervals[at].horizons == interval.members.map(member => member.label)
    }
}

// Returns just what's printed for the card, with the line break at its end.
pub fn to_json(converted: Converted, is_pretty: Bool) -> Text {
  // Whoever reads the JSON gets the whole card, whether it's indented or not.
  claim if converted.units is :centimeters {
    json.try_decode<Record<Depth>>(result) is some(record)
      and record.tells(converted, (cm, typed) => cm == typed)
  }

  // From inches, it's the whole card at exactly 2.54 to the inch. The JSON library's laws don't
  // cover a number that's written by hand, so this stops at what the library is given.
  claim if converted.units is :inches {
    any record: Record<Centimeters> {
      record.tells(converted, (cm, typed) => cm.ten_thousandths == typed.units * 254)
        and result == laid_out(json.encode(record), is_pretty)
    }
  }

  // Without indenting, it's one line.
  claim result.ends_with("\n")
  claim if converted.units is :centimeters and not is_pretty {
    not result.bytes[..result.size - 1].has('\n')
  }

  line = match converted.units {
    :centimeters => json.encode(to_record(converted, depth => depth))
    :inches => json.encode(to_record(converted, centimeters.from_inches))
  }

  laid_out(line, is_pretty)
}

fn laid_out(take line: Text, is_pretty: Bool) -> Text {
  text = if is_pretty { json.pretty(line) } else { line }
  "{text}\n"
}

fn to_record<Cm: Owned>(converted: Converted, in_cm: fn(Depth) -> Cm) -> Record<Cm> {
  Record {
    card: converted.name,
    horizons: converted.profile.horizons.map(horizon => HorizonRecord {
      label: horizon.label,
      top_cm: in_cm(horizon.span.top),
      bottom_cm: if horizon.span.is_only_a_top() { none } else { in_cm(horizon.span.bottom) },
      continues: horizon.span.continues,
      color: horizon.description.color,
      texture: horizon.description.texture,
      notes: horizon.description.notes,
    }),
    shared_intervals: converted.profile.intervals.map(interval => IntervalRecord {
      top_cm: in_cm(interval.span.top),
      bottom_cm: in_cm(interval.span.bottom),
      horizons: interval.members.map(member => member.label),
    }),
  }
}
