test "each request is one line" {
  expect request_line(1, :read) == `{"do":"read","id":1}` + "\n"
  expect request_line(2, :heat(Heat { setpoint_c: 650, revision: 7 }))
    == `{"do":"heat","id":2,"setpoint_c":650.000,"revision":7}` + "\n"
  expect request_line(3, :load(Load { demand_n: 12000, revision: 8 }))
    == `{"do":"load","id":3,"demand_n":12000.000,"revision":8}` + "\n"
  expect request_line(4, :unload) == `{"do":"unload","id":4}` + "\n"
  expect request_line(5, :cool(Cool { revision: 10 }))
    == `{"do":"cool","id":5,"revision":10}` + "\n"
}

const reply: Str = """
  \{"id": 4, "revision": 2, "setpoint_c": 650, "demand_n": 12000, "sample": 81,
   "temperature_c": null, "load_n": 11998.5, "stretch_mm": 0.0412, "maker": "ignored"}
  """

test "a quiet sensor doesn't hide the others" {
  expect parse_reply(4, reply) == Status {
    revision: 2,
    setpoint_c: 650,
    demand_n: 12000,
    sample: 81,
    temperature_c: none,
    load_n: 11998.5,
    stretch_mm: 0.0412,
  }
}

test "only a whole status for this request is a reply" {
  expect parse_reply(5, reply) is none
  expect parse_reply(4, reply.replace(`"ignored"`, "[".repeat(60_000))) is none
  expect parse_reply(4, reply.replace(`"demand_n": 12000,`, "")) is none
  expect parse_reply(4, reply.replace("11998.5", `"NaN"`)) is none
  expect parse_reply(4, reply[..each(0..reply.size)]) is none
}
