# Writes the small recorder that the strict scripts try out, in a project of its own.

. test/support/caller.sh

# Takes the program's first line, and the size of its one task's output. The rest of `main` comes
# from standard input.
write_recorder() {
  cat >src/main.stet <<STET
$1

import lab/overlap { Job, Machine, Task }

fn main() {
  machine = Machine { half_size: 64, bytes_per_tick: 2, setup_ticks: 1 }
  tasks = [Task { code: [100], output_size: $2, compute_ticks: 10 }]
$(cat)
}
STET
}
