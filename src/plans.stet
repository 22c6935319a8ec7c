// A finished plan, and what it predicts.

must only panic explicitly

import ./cushions { Cushions }
import ./storage { Amount, Flow }

pub data Slot { level: Size, flow: Flow }

// `slots[0]` is the slot that's about to run.
pub data Plan { slots: List<Slot> }

// A spill, a shortage or a gap below a cushion that's expected in `plan.slots[slots_ahead]`.
pub data Prediction { slots_ahead: Size, amount: Amount }

// The lowest level in the plan, or none if it has no slots.
pub fn Plan.weakest_level(self) -> Size? {
  claim (result is none) == @slots.is_empty()
  claim if result is some(level) {
    @slots.all(slot => slot.level >= level) and @slots.any(slot => slot.level == level)
  }

  @slots.min_by(slot => slot.level)?.level
}

pub fn Plan.levels(self) -> List<Size> {
  claim result.size == @slots.size and every at, slot in @slots { result[at] == slot.level }

  @slots.map(slot => slot.level)
}

// The slots in which income will overflow the store, soonest first.
pub fn Plan.spills(self) -> List<Prediction> {
  claim lists_each(result, @slots.map(slot => slot.flow.spill))

  @predictions((_, flow) => flow.spill)
}

// The slots in which even the essential level can't be paid for, soonest first.
pub fn Plan.shortages(self) -> List<Prediction> {
  claim lists_each(result, @slots.map(slot => slot.flow.shortage))

  @predictions((_, flow) => flow.shortage)
}

// The slots that will end short of a level's cushion, soonest first, if the first is at `start`.
internal fn Plan.warnings(self, cushions: Cushions, level: Size, start: Size) -> List<Prediction> {
  claim @lists_gaps(result, cushions, level, start)

  @predictions((at, flow) => max(cushions.look_up(level, start + at + 1) - flow.after, 0))
}

fn Plan.predictions(self, amount_of: fn(Size, Flow) -> Amount) -> List<Prediction> {
  var predictions = List<Prediction>()
  for slots_ahead, slot in @slots {
    amount = amount_of(slots_ahead, slot.flow)
    if amount > 0 { predictions.push(Prediction { slots_ahead, amount }) }
  }

  predictions
}

// The end of a slot is measured against the next place's cushion.
internal spec fn Plan.lists_gaps(
  self,
  warnings: [Prediction],
  cushions: Cushions,
  level: Size,
  start: Size,
) -> Bool {
  lists_each(warnings, range_list(0, @slots.size).map(at => {
    Amount(max(cushions.amount(level, start + at + 1) - @slots[at].flow.after, 0))
  }))
}

// Each amount above 0 is listed once, with its place and in order, and nothing else is.
spec fn lists_each(predictions: [Prediction], amounts: [Amount]) -> Bool {
  (every listed in predictions {
    listed.amount > 0 and amounts.get(listed.slots_ahead) == listed.amount
  })
    and (every at, amount in amounts {
      amount == 0 or predictions.any(listed => listed.slots_ahead == at)
    })
    and every i in 1..predictions.size {
      predictions[i - 1].slots_ahead < predictions[i].slots_ahead
    }
}
