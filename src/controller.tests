import fake_net
import sim
import ./lab { FakeLab, Fault, Lab }

with fake_net, Lab = FakeLab {}

fn with_controller(story: fn(edit Controller)) {
  sim.set_max_delay(0ms)
  var controller = Controller.new(settings.parse_peer("127.0.0.1:7000") else panic("it's valid"))
  tasks.cancel_when(() => {
    _ = tasks.sleep(1ms)
    story(edit controller)
  }, lab.serve)
}

test "a command is answered with the new status" {
  with_controller((edit controller) => {
    heat = protocol.Heat { setpoint_c: 650, revision: 0 }
    expect controller.ask(:heat(heat), 2s) is :status(Status { setpoint_c: some(650), .. })
    expect controller.ask(:read, 2s) is :status(Status { temperature_c: some(220), .. })
  })
}

test "a bad controller costs one time limit at most, and is tried again" {
  with_controller((edit controller) => {
    expect controller.ask(:read, 2s) is :status(_)
    Lab.set_faults(0, [each(Fault.hangs, :hangs_up, :babbles, :mute)])
    began = Clock.monotonic()
    expect controller.ask(:read, 2s) is :missed(_)
    expect Clock.monotonic() - began <= 2s

    Lab.set_faults(0, [])
    expect controller.ask(:read, 2s) is :status(_)
  })
}

test "an old reply doesn't pass for the answer to the next request" {
  with_controller((edit controller) => {
    Lab.set_faults(0, [:repeats])
    expect controller.ask(:read, 2s) is :status(_)
    expect controller.ask(:read, 2s) is :missed(_)
  })
}

test "a controller that isn't there is missed" {
  var controller = Controller.new(settings.parse_peer("127.0.0.1:7999") else panic("it's valid"))
  expect controller.ask(:read, 2s) is :missed(_)
}
