// How far a powder is from its book weight. A difference is negative for a shortage.
import ../../share/weights { Kg, kg }
import ../../src/counts { Row }
import ./parts { Figure }

// It's none until both weights are in.
pub fn difference(row: Row) -> Kg? { (try row.counted) - (try row.book) }

pub fn is_outside(gap: Kg, tolerance: Kg) -> Bool { gap.abs() > tolerance }

pub fn short_or_over(gap: Kg) -> Text { "{kg(gap.abs())} {if gap < 0 { "short" } else { "over" }}" }

expect is_outside(0.501, 0.5) and is_outside(-0.501, 0.5) and not is_outside(-0.5, 0.5)
expect short_or_over(-36) == "36 kg short" and short_or_over(0.201) == "0.201 kg over"

pub view Difference(weight: Kg?) {
  if weight is some(known) and known != 0 {
    sign = if known < 0 { "−" } else { "+" }
    <span class="number">"{sign}{weights.figure(known.abs())}"</span>
  } else {
    <Figure weight={weight}/>
  }
}

pub view Verdict(gap: Kg?, tolerance: Kg) {
  match gap {
    none => <span class="status muted">"To do"</span>
    some(known) if not is_outside(known, tolerance) => <span class="status success">
      "Within tolerance"
    </span>
    some(known) if known < 0 => <span class="status danger">"Short"</span>
    some(_) => <span class="status warning">"Over"</span>
  }
}
