// The test that two sheets have to pass to be published side by side. It doesn't rely on
// differences.stet, so a mistake in describing differences can't let one through.
import ./edge { Edge, Run }
import ./geometry/border { Span, has_meter, merged }
import ./geometry/plane { Coordinate }

pub fn agree_outside(first: Edge, second: Edge, whole: Span, disputed: [Span]) -> Bool {
  // Both edges give every meter a unit, so neither can pass by leaving one out.
  claim if result {
    every meter in whole.from..whole.to {
      (any one in first.runs { one.has(meter) }) and (any other in second.runs { other.has(meter) })
    }
  }

  // No meter of the border has two different units, unless it's in a dispute.
  claim if result {
    every one in first.runs {
      every other in second.runs {
        every meter: Int {
          if one.from <= meter < one.to and other.from <= meter < other.to {
            one.unit == other.unit or any span in disputed { span.from <= meter < span.to }
          }
        }
      }
    }
  }

  // No fault stops at the border, unless it's in a dispute.
  claim if result {
    every fault in first.faults + second.faults {
      (is_faulted(first, fault) and is_faulted(second, fault))
        or any span in disputed { span.from <= fault <= span.to }
    }
  }

  // No fault lies along the border on just one sheet, unless it's in a dispute.
  claim if result {
    every meter: Int {
      has_meter(first.faults_along, meter) == has_meter(second.faults_along, meter)
        or has_meter(disputed, meter)
    }
  }

  // Two edges that say the same need no dispute.
  claim if first == second and first.fills(whole) { result }

  // Once a legend has merged two runs, it may take two disputes that touch to cover them.
  covered = merged(disputed)
  first.fills(whole)
    and second.fills(whole)
    and first.runs.all(one => second.runs.all(other => runs_agree(one, other, covered)))
    and faults_continue(first, second, disputed)
    and faults_continue(second, first, disputed)
}

fn runs_agree(one: Run, other: Run, disputed: [Span]) -> Bool {
  (from, to) = (max(one.from, other.from), min(one.to, other.to))
  to <= from or one.unit == other.unit or disputed.any(span => span.has(from) and span.has(to))
}

fn faults_continue(edge: Edge, across: Edge, disputed: [Span]) -> Bool {
  allowed = merged(across.faults_along + disputed)
  edge.faults.all(fault => is_faulted(across, fault) or disputed.any(span => span.has(fault)))
    and edge.faults_along.all(
      along => allowed.any(it => it.from <= along.from and along.to <= it.to)
    )
}

fn is_faulted(edge: Edge, at: Coordinate) -> Bool {
  edge.faults.has(at) or has_meter(edge.faults_along, at - 1) or has_meter(edge.faults_along, at)
}
