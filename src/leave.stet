// Sickness and holidays: how they're typed, and how many minutes that can mean.

import ./lengths { Minutes, read_length_with_unit }
import ./tokens { Tokens }

// The payroll job decides what each kind pays.
pub table LeaveKind | label: Str {
  sick              | "sick"
  holiday           | "holiday"
  bank_holiday      | "bank holiday"
}

// A leave that doesn't state its amount is the usual day. A length has each thing that it can mean.
pub type Amount = usual_day | half_day | rest_of_day | length(List<Minutes>)

pub data TypedLeave { kind: LeaveKind, amount: Amount }

// Leave has no clock time.
pub data Leave { kind: LeaveKind, minutes: Minutes } where minutes > 0

// Whether `leave` is what was typed, on a day with this much work and this usual length.
pub spec fn is_leave_of(typed: TypedLeave?, usual_day: Int, worked: Int, leave: Leave?) -> Bool {
  stated = typed else return leave is none
  leave is some(taken) and taken.kind == stated.kind and match stated.amount {
    :usual_day => taken.minutes == usual_day
    :half_day => 2 * taken.minutes == usual_day
    :rest_of_day => worked + taken.minutes == usual_day
    :length(lengths) => lengths.has(taken.minutes)
  }
}

// Returns each leave that this can mean. That's none, if it isn't some whole minutes above 0.
pub fn TypedLeave.meanings(self, usual_day: Minutes, worked: Minutes) -> List<Leave> {
  claim every leave: Leave {
    result.has(leave) == is_leave_of(self, usual_day, worked, leave)
  }

  claim result.all_distinct(leave => leave)

  lengths: List<Minutes> = match @amount {
    :usual_day => [usual_day]
    :half_day => if usual_day % 2 == 0 { [usual_day / 2] } else { [] }
    :rest_of_day => if worked <= usual_day { [usual_day - worked] } else { [] }
    :length(typed) => typed
  }

  var leaves = List<Leave>()
  for at, minutes in lengths {
    invariant every leave: Leave {
      leaves.has(leave) == (leave.kind == @kind and lengths[..at].has(leave.minutes))
    }

    if minutes > 0 { leaves.push_unique(Leave { kind: @kind, minutes }) }
  }

  leaves
}

// Moves past a kind of leave and any amount before or after it, if that's what comes next.
pub fn read_leave(edit tokens: Tokens) -> TypedLeave? {
  tokens.attempt((edit ahead) => {
    before = read_amount(edit ahead)
    kind = try read_kind(edit ahead)
    TypedLeave { kind, amount: before else read_amount(edit ahead) else :usual_day }
  })
}

fn read_kind(edit tokens: Tokens) -> LeaveKind? {
  if tokens.accept(["sick"]) or tokens.accept_phrase(["off", "sick"]) { return :sick }
  if tokens.accept(["holiday", "hol", "hols", "al"])
      or tokens.accept_phrase(["annual", "leave"])
      or tokens.accept_phrase(["a", "/", "l"]) {
    return :holiday
  }

  if tokens.accept(["bh"])
      or tokens.accept_phrase(["bank", "holiday"])
      or tokens.accept_phrase(["bank", "hol"])
      or tokens.accept_phrase(["public", "holiday"])
      or tokens.accept_phrase(["b", "/", "h"]) {
    return :bank_holiday
  }

  none
}

// A bare number isn't an amount, since "holiday 0.5" could be days or hours.
fn read_amount(edit tokens: Tokens) -> Amount? {
  if tokens.accept_phrase(["half", "day"]) or tokens.accept_phrase(["1", "/", "2", "day"]) {
    return :half_day
  }

  if tokens.accept_phrase(["rest", "of", "day"]) { return :rest_of_day }
  :length(try read_length_with_unit(edit tokens))
}
