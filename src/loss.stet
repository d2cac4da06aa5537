// The pressure that a part loses, and the pressures on either side of it.
import ./significant

// A share is of the pressure going in, and is below 1. An amount is in kPa. Both are above zero.
pub type Loss = zero | share(F64) | amount(F64)

// One that isn't above zero, or is far beyond any table, is left as it is to be rejected.
fn rounded(pressure: F64) -> F64 { significant.as_by_hand(pressure, 6) else pressure }

// The pressure that comes out, which is zero or less if the loss takes it all.
pub fn Loss.after(self, inlet: F64) -> F64 {
  claim never panics  // Other modules' claims call this, and need it to return.
  claim result < inlet or identical(result, inlet)
  claim if self is :zero { identical(result, inlet) }

  outlet = match self {
    :zero => return inlet
    :share(share) => rounded(inlet * (1.0 - share))
    :amount(amount) => rounded(inlet - amount)
  }

  // If the inlet has more than six digits, rounding could turn a tiny loss into a rise.
  if outlet < inlet { outlet } else { inlet }
}

// The pressure that has to go in for this one to come out.
pub fn Loss.before(self, outlet: F64) -> F64 {
  claim never panics
  claim result > outlet or identical(result, outlet)
  claim if self is :zero { identical(result, outlet) }

  inlet = match self {
    :zero => return outlet
    :share(share) => rounded(outlet / (1.0 - share))
    :amount(amount) => rounded(outlet + amount)
  }

  if inlet > outlet { inlet } else { outlet }
}
