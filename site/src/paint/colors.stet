// The colors that several painters share.
import ../rules/peaks { Verdict }

pub const ink = "#3a2a1c"
pub const cream = "#fff6e0"
pub const gold = "#ffc233"

pub table color_of(verdict: Verdict) -> Str {
  :sturdy   => gold
  :stray    => "#b7c9f2"
  :fleeting => "#cdb797"
}
