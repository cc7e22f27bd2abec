// What the supervisor and a rig's controller say to each other: one line of JSON each way.
// README.md describes it for someone who is writing a controller.
import format
import json { Json, RawJson }
import ./program { Celsius, Newtons }

pub type Millimeters = Decimal(6)

// A request that timed out may still arrive, and a load that arrived after the furnace had been
// switched off would ruin the specimen. So a controller counts the commands that it gets, as its
// revision, and ignores one that quotes any other revision. Unloading is always safe, so it needs
// none.
pub type Request = read | heat(Heat) | load(Load) | unload | cool(Cool)

pub data Heat { setpoint_c: Celsius, revision: Int }
pub data Load { demand_n: Newtons, revision: Int }
pub data Cool { revision: Int }

pub Request is Json { tag = :member("do") }

// The reply to every request. A sensor that's quiet is none.
pub data Status {
  revision: Int,
  setpoint_c: Celsius?,  // none if the furnace is off
  demand_n: Newtons,     // the load that the controller is trying to apply
  sample: Int,           // changes each time that the sensors are read
  temperature_c: Celsius?,
  load_n: Newtons?,
  stretch_mm: Millimeters?,
}

// A status as it's sent. Each value is read by itself, since a wild one from a broken
// sensor mustn't hide what the others say.
data RawStatus is Json {
  revision: Int,
  setpoint_c: RawJson?,
  demand_n: RawJson,
  sample: Int,
  temperature_c: RawJson?,
  load_n: RawJson?,
  stretch_mm: RawJson?,
}

// A reply repeats its request's id, so that an old one can't pass for the answer.
data Numbered<T> { id: Int, body: format.Flat<T> }

Numbered<T: Json> is Json

pub fn request_line(id: Int, request: Request) -> Text {
  json.encode(Numbered { id, body: format.Flat(request) }) + "\n"
}

// Returns none unless the line is a status, in reply to that request.
pub fn parse_reply(id: Int, line: [u8]) -> Status? {
  // A bare NaN isn't JSON, but it's what Python writes. As a null, it could pass for a furnace
  // that's off.
  strict = json.make_strict(line, :text)
  reply = json.try_decode<Numbered<RawStatus>>(try strict.utf8()) else return none
  if reply.id != id { return none }
  raw = reply.body.value
  is_off = (raw.setpoint_c?.text() else "null") == "null"
  Status {
    revision: raw.revision,
    setpoint_c: if is_off { none } else { try number<Celsius>(raw.setpoint_c) },
    demand_n: try number<Newtons>(raw.demand_n),
    sample: raw.sample,
    temperature_c: number<Celsius>(raw.temperature_c),
    load_n: number<Newtons>(raw.load_n),
    stretch_mm: number<Millimeters>(raw.stretch_mm),
  }
}

// Rounds off any extra decimal places. Returns none for a value that doesn't fit, such as the
// 9.9e37 that stands for a broken wire.
fn number<D: Decimal + Json>(raw: RawJson?) -> D? {
  text = (try raw).text()
  json.try_decode<D>(text) else D.from_float(try text.to_float(), :half_even)
}
