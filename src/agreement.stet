// The test that two sheets have to pass to be published side by side. It doesn't rely on
// differences.stet, so a mistake in describing differences can't let one through.
import ./edge { Edge, Run }
import ./geometry/border { Span }

pub fn agree_outside(first: Edge, second: Edge, whole: Span, disputed: [Span]) -> Bool {
  // Both edges give every meter a unit, so neither can pass by leaving one out.
  claim if result {
    every meter in whole.from..whole.to {
      (any one in first.runs { one.has(meter) }) and (any other in second.runs { other.has(meter) })
    }
  }

  // No meter of the border has two different units, unless it's in a dispute.
  claim if result {
    every one in first.runs {
      every other in second.runs {
        every meter: Int {
          if one.from <= meter < one.to and other.from <= meter < other.to {
            one.unit == other.unit or any span in disputed { span.from <= meter < span.to }
          }
        }
      }
    }
  }

  // No fault stops at the border, unless it's in a dispute.
  claim if result {
    every fault in first.faults + second.faults {
      (first.faults.has(fault) and second.faults.has(fault))
        or any span in disputed { span.from <= fault <= span.to }
    }
  }

  // Two edges that say the same need no dispute.
  claim if first == second and first.fills(whole) { result }

  first.fills(whole)
    and second.fills(whole)
    and first.runs.all(one => second.runs.all(other => runs_agree(one, other, disputed)))
    and faults_continue(first, second, disputed)
    and faults_continue(second, first, disputed)
}

fn runs_agree(one: Run, other: Run, disputed: [Span]) -> Bool {
  (from, to) = (max(one.from, other.from), min(one.to, other.to))
  to <= from or one.unit == other.unit or disputed.any(span => span.has(from) and span.has(to))
}

fn faults_continue(edge: Edge, across: Edge, disputed: [Span]) -> Bool {
  edge.faults.all(fault => across.faults.has(fault) or disputed.any(span => span.has(fault)))
}
