test "each request is one line" {
  expect request_line(1, :read) == `{"do":"read","id":1}` + "\n"
  expect request_line(2, :heat(Heat { setpoint_c: 650, revision: 7 }))
    == `{"do":"heat","id":2,"setpoint_c":650.000,"revision":7}` + "\n"
  expect request_line(3, :load(Load { demand_n: 12000, revision: 8 }))
    == `{"do":"load","id":3,"demand_n":12000.000,"revision":8}` + "\n"
  expect request_line(4, :unload) == `{"do":"unload","id":4}` + "\n"
  expect request_line(5, :cool(Cool { revision: 10 }))
    == `{"do":"cool","id":5,"revision":10}` + "\n"
}

const reply: Str = """
  \{"id": 4, "revision": 2, "setpoint_c": 650, "demand_n": 12000, "sample": 81,
   "temperature_c": null, "load_n": 11998.5, "stretch_mm": 0.0412, "maker": "ignored"}
  """

test "a quiet sensor doesn't hide the others" {
  expect parse_reply(4, reply) == Status {
    revision: 2,
    setpoint_c: 650,
    demand_n: 12000,
    sample: 81,
    temperature_c: none,
    load_n: 11998.5,
    stretch_mm: 0.0412,
  }
}

const wild_values: List<Text> = [
  "9.9e37",
  "-9.9E+37",
  "1e999",
  "99999999999999999999",
  "NaN",
  "Infinity",
  "-Infinity",
  `"NaN"`,
  `"OVER"`,
  "true",
  "[]",
  `{"error": 3}`,
]

test "a value that can't be read only silences its own sensor" {
  wild = each(wild_values)
  whole = reply.replace("null", "649.8")
  status = parse_reply(4, whole) else panic("it's a status")
  expect status.temperature_c == 649.8
  expect parse_reply(4, whole.replace("649.8", wild)) == Status { ..status, temperature_c: none }
  expect parse_reply(4, whole.replace("11998.5", wild)) == Status { ..status, load_n: none }
  expect parse_reply(4, whole.replace("0.0412", wild)) == Status { ..status, stretch_mm: none }
}

test "a load cell that sends a fourth decimal place isn't quiet" {
  expect parse_reply(4, reply.replace("11998.5", "0.0004"))?.load_n == 0
}

test "a setpoint that has been through a 32-bit float doesn't spoil the reply" {
  expect parse_reply(4, reply.replace("650", "650.0999755859375"))?.setpoint_c == 650.1
}

type NinePlaces = Decimal(9)
type Billionths = Int where -1_000_000_000_000_000 < it < 1_000_000_000_000_000

fn is_nearest<D: Decimal>(field: D?, exact: Billionths) -> Bool {
  step = 10.pow(9 - D.places)
  field is some(value) and (value.units * step - exact).abs() <= step / 2
}

test "every number is read as the nearest that its field can hold" (exact: Billionths) {
  number = each(NinePlaces.units(exact).text(), "{exact}e-9")
  line = """
    \{"id": 4, "revision": 2, "setpoint_c": {number}, "demand_n": {number}, "sample": 81,
     "temperature_c": {number}, "load_n": {number}, "stretch_mm": {number}}
    """
  expect parse_reply(4, line) is some(status)
    and is_nearest(status.setpoint_c, exact)
    and is_nearest(some(status.demand_n), exact)
    and is_nearest(status.temperature_c, exact)
    and is_nearest(status.load_n, exact)
    and is_nearest(status.stretch_mm, exact)
}

test "a furnace is off if its setpoint is null or left out" {
  line = reply.replace(`"setpoint_c": 650,`, each("", `"setpoint_c": null ,`))
  expect parse_reply(4, line) is some(Status { setpoint_c: none, .. })
}

fn load_beside(temperature: F64, stretch: F64, load: Newtons) -> Newtons? {
  line = """
    \{"id": 4, "revision": 2, "setpoint_c": 650, "demand_n": 0, "sample": 81,
     "temperature_c": {json.encode(temperature)}, "load_n": {load.text()},
     "stretch_mm": {json.encode(stretch)}}
    """
  parse_reply(4, line)?.load_n
}

expect load_beside(0.04125405415106209, F64.infinity() - F64.infinity(), 0) == 0

test "no number from another sensor hides the load" (
  temperature: F64,
  stretch: F64,
  load: Newtons,
) {
  expect load_beside(temperature, stretch, load) == load
}

test "only a whole status for this request is a reply" {
  expect parse_reply(5, reply) is none
  expect parse_reply(4, reply.replace(`"ignored"`, "[".repeat(60_000))) is none
  expect parse_reply(4, reply.replace(`"demand_n": 12000,`, "")) is none
  expect parse_reply(4, reply.replace(each("650", "12000"), each("9.9e37", "NaN", `"NaN"`))) is none
  expect parse_reply(4, reply[..each(0..reply.size)]) is none
}
