// Why a garment came back, and what that says about its size.
import json { Json }
import sql { Row }

pub type Misfit = too_small | too_large

// `canceled` is for an order that never reached its buyer, which would otherwise come to look kept.
pub table Reason | misfit: Misfit? {
  too_small      | :too_small
  too_tight      | :too_small
  too_short      | :too_small
  too_large      | :too_large
  too_loose      | :too_large
  too_long       | :too_large
  damaged        | none
  changed_mind   | none
  other          | none
  canceled       | none
}

pub Reason is Json
pub Reason is Row

pub fn Misfit.reasons(self) -> List<Reason> { Reason.all.filter(reason => reason.misfit == self) }
