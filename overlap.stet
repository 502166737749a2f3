// A simulated real-time kernel that splits fast local memory in two. One copy engine loads the next
// job and unloads the last in one half, while the processor computes in the other.

pub module

import ./kernel/blocking
import ./kernel/schedule
import ./kernel/timeline
import ./kernel/visit
import ./kernel/workload

pub type Positive = workload.Positive

pub type Ticks = workload.Ticks
pub type Machine = workload.Machine
pub type Task = workload.Task
pub type Job = workload.Job
pub type Refusal = workload.Refusal
pub type UnknownTask = workload.UnknownTask
pub type TooLarge = workload.TooLarge

pub type Schedule = schedule.Schedule
pub type Visit = visit.Visit
pub type Half = visit.Half
pub type Span = visit.Span
pub type Activity = timeline.Activity
pub type Phase = timeline.Phase
pub type Blocking = blocking.Blocking
