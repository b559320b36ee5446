// How pulses add up to whole turns, over which every speed is timed.

pub type PulsesPerTurn = Decimal(1) where 0.5 <= it <= 3600 and it.units % 5 == 0

// The fewest pulses that make whole turns. That's one turn, or two if there's a half.
pub data Cycle { pulses: Int, turns: Int } where 1 <= pulses <= 7200 and 1 <= turns <= 2

pub fn cycle_of(per_turn: PulsesPerTurn) -> Cycle {
  claim result.pulses * 10 == per_turn.units * result.turns
  claim result.turns == 1 or per_turn.units % 10 != 0

  turns = if per_turn.units % 10 == 0 { 1 } else { 2 }
  Cycle { pulses: per_turn.units * turns / 10, turns }
}
