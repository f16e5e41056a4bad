// Lists the halts of one instrument's timeline.
pub module

import market { Nanos }
import ./timeline { Timeline }

// `state` is the halt's position in its timeline. `end` is none if the tape ends first.
pub data RebuiltHalt { state: Size, start: Nanos, end: Nanos? }

// Whether these are all of a timeline's halts, each once, and with its own start and end.
pub spec fn are_halts_of(halts: [RebuiltHalt], timeline: Timeline) -> Bool {
  starts_rise(halts)
    and (every index, state in timeline.states {
      if state.phase is :halted {
        any halt in halts { halt.state == index }
      }
    })
    and (every halt in halts {
      halt.state < timeline.states.size
        and timeline.states[halt.state].phase is :halted
        and halt.start == timeline.states[halt.state].start
        and halt.end == timeline.states.get(halt.state + 1)?.start
    })
}

pub spec fn starts_rise(halts: [RebuiltHalt]) -> Bool {
  every j in 0..halts.size {
    every i in 0..j { halts[i].start < halts[j].start }
  }
}

pub fn rebuilt_halts(timeline: Timeline) -> List<RebuiltHalt> {
  claim are_halts_of(result, timeline)

  var halts = List<RebuiltHalt>()
  for index, state in timeline.states {
    if state.phase is :halted {
      halts.push(RebuiltHalt { state: index, start: state.start, end: timeline.end_of(index) })
    }
  }

  halts
}
