pub type Stars = Int where 0 <= it <= 3

// How many cracks over par still earn two stars.
pub const leeway = 4

// Three stars are kept for a picture that's reached at par with no hint.
pub fn stars(cracks: Size, par: Size, was_hinted: Bool) -> Stars {
  claim result >= 1
  claim (result == 3) == (cracks <= par and not was_hinted)
  claim (result == 1) == (cracks > par + 4)

  if cracks > par + leeway { 1 } else if cracks > par or was_hinted { 2 } else { 3 }
}
