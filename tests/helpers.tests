// What the tests share for writing a workload down, and for reading what became of it.

import overlap { Job, Machine, Schedule, Span, Task, Ticks, Visit }

// Label every argument but the task, so that no reader has to remember their order.
pub fn job(
  task: Size = 0,
  priority: Int = 0,
  release: Ticks = 0,
  input: [u8] = "",
  sources: [Size] = [],
) -> Job {
  Job { task, priority, release, input, sources }
}

pub fn shown(span: Span) -> Text { "{span.start}-{span.end}" }

// When a job loaded, computed and unloaded.
pub fn phases(visit: Visit) -> Text {
  [visit.load, visit.compute, visit.unload].map(shown).join(" ")
}

// A refusal's words, or none if the workload is accepted. A run has to be refused in the same words
// as its schedule, and before any job runs.
pub fn refusal_of(machine: Machine, tasks: [Task], jobs: [Job]) -> Text? {
  _ = Schedule.new(machine, tasks, jobs) catch refusal {
    expect overlap.run(machine, tasks, jobs, (_, edit _) => panic("a job ran")) fails refusal
    return "{refusal}"
  }

  none
}
