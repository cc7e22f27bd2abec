import ./samples { at, usual }

// One letter for each second: a good reading, a hot one, or a silent controller.
fn ledger_after(seconds: Str) -> Ledger {
  var ledger = Ledger.new(at(0))
  for index, letter in seconds.bytes {
    verdict: Verdict = match letter {
      'g' => :good
      'h' => :bad(:too_hot)
      else => :nothing_new(:controller_silent)
    }

    ledger.note(at(index + 1), verdict, usual)
  }

  ledger
}

const first_gap = Gap { from: at(0), to: at(6), causes: [:applying_load] }

test "the clock starts once the readings have been steady under load" {
  expect ledger_after("ggggg").pause is not none
  expect ledger_after("gggggg").pause is none
  ledger = ledger_after("gggggggggg")
  expect ledger.qualified == 4s and ledger.gaps() == [first_gap]
}

test "a gap runs from the last good reading until the readings are steady again" {
  ledger = ledger_after("gggggggg" + "hgg.h" + "gggggg" + "ggg")
  expect ledger.gaps() == [first_gap, Gap { from: at(8), to: at(19), causes: [:too_hot] }]
  expect ledger.qualified == 5s
}

test "a short silence counts only once a good reading has ended it" {
  expect ledger_after("gggggg....").qualified == 0s
  expect ledger_after("gggggg....g").qualified == 5s
  expect ledger_after("gggggg....h").qualified == 0s
}

test "all of a long silence is a gap" {
  expect ledger_after("gggggg......h").pause
    == Gap { from: at(6), to: at(13), causes: [:controller_silent, :too_hot] }
  expect ledger_after("gggggg.....g").pause == Gap { from: at(6), to: at(12), causes: [:late] }
}

table Tick | seconds: Int | count: Int | verdict: Verdict {
  good     | 1            | 1          | :good
  run      | 1            | 6          | :good
  at_once  | 0            | 1          | :good
  in_time  | 5            | 1          | :good
  too_late | 6            | 1          | :good
  bad      | 1            | 1          | :bad(:too_cold)
  silent   | 2            | 1          | :nothing_new(:controller_silent)
}

// The model looks back over the whole history. It splits the good readings into runs, at each bad
// reading and each silence of over 5 s, and counts what's left of a run once it has lasted 5 s.
test "matches a model that has the whole history" (ticks: List<Tick>) {
  var ledger = Ledger.new(at(0)), now = 0, runs = List<List<Int>>(), run = List<Int>()
  for tick in ticks {
    for _ in 0..tick.count {
      now += tick.seconds
      ledger.note(at(now), tick.verdict, usual)
      if tick is :bad or (run.last() is some(last) and now - last > 5) {
        runs.push(replace(edit run, []))
      }

      if tick.verdict is :good { run.push(now) }
    }
  }

  runs.push(run)
  counted =
    runs.map(times => times.filter(time => time - times[0] >= 5)).filter(times => times.size > 0)
  expect ledger.qualified == 1s * counted.sum(times => times[times.size - 1] - times[0])

  // The gaps are exactly what lies around those.
  gaps = ledger.gaps()
  expect gaps[0].from == at(0) and ledger.closed_gaps.size == counted.size
  for index, times in counted {
    expect gaps[index].to == at(times[0])
    expect (gaps.get(index + 1)?.from else ledger.through) == at(times[times.size - 1])
  }
}
