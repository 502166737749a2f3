// Works out once which tasks share their code, so that placing a job compares no names or bytes.

import ./rules
import ./workload { Task }

// Whether two tasks have the same id just when they share their code.
pub spec fn are_for(ids: [Size], tasks: [Task]) -> Bool {
  ids.size == tasks.size and every a in 0..ids.size {
    every b in 0..ids.size { (ids[a] == ids[b]) == rules.share_code(tasks, a, b) }
  }
}

// Returns an id for each task's code, which is the position of the first task that shares it.
pub fn of_each(tasks: [Task]) -> List<Size> {
  claim are_for(result, tasks)

  // The bytes are part of the key, or a name that's used for two programs would run the wrong one.
  var first_with = Map<(Str, [u8]), Size>(), ids = List<Size>()
  for number, task in tasks {
    if task.code_name.is_empty() {
      ids.push(number)
    } else {
      ids.push(first_with.get_or_insert((task.code_name[..], task.code[..]), number))
    }
  }

  ids
}
