// Moves simple random generators forward or backward by any number of steps, and measures how far
// apart two congruential states are.

pub module

import ./lcg
import ./list_findings
import ./pair_verdicts
import ./plan
import ./problems
import ./recurrence
import ./shift_recipe
import ./shifts
import ./spacing
import ./streams
import ./u256
import ./word
import ./xorshift

// A multiply-and-add generator, whose state is a u64, a u128.U128 or a U256.
pub type Lcg<W: Word> = lcg.Lcg<W>
pub trait Word = word.Word
pub type U256 = u256.U256

// What the claims about an Lcg compare it with.
pub type Recurrence = recurrence.Recurrence
pub type Steps = recurrence.Steps

pub type Stream<W: Word> = streams.Stream<W>
pub type Verdict = pair_verdicts.Verdict
pub type Meeting = pair_verdicts.Meeting
pub type Finding = list_findings.Finding
pub type Overlap = list_findings.Overlap

// Evenly spaced streams of an Lcg, for any number of workers.
pub type Plan<W: Word> = plan.Plan<W>
pub type Origin = plan.Origin

// What the claims about a Plan compare it with.
pub type Spacing = spacing.Spacing

// A shift-and-xor generator, whose state is any number of words.
pub type Xorshift = xorshift.Xorshift
pub type Operation = shifts.Operation
pub type Term = shifts.Term

// What the claims about an Xorshift compare it with.
pub type ShiftRecipe = shift_recipe.ShiftRecipe

pub type BadRecipe = problems.BadRecipe
pub type Refusal = problems.Refusal
pub type BadStream = problems.BadStream
pub type BadPlan = problems.BadPlan
pub type NoSuchWorker = problems.NoSuchWorker
pub type BadBatch = problems.BadBatch
