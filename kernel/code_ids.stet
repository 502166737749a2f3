// Works out once which tasks share their code, so that placing a job compares no names or bytes.

import ./rules
import ./workload { Task }

// Whether two tasks have the same id just when they share their code.
pub spec fn are_for(ids: [Size], tasks: [Task]) -> Bool {
  ids.size == tasks.size and every a in 0..ids.size {
    every b in 0..ids.size { (ids[a] == ids[b]) == rules.share_code(tasks, a, b) }
  }
}

// Returns an id for each task's code, which is the position of the first task that shares it.
pub fn of_each(tasks: [Task]) -> List<Size> {
  claim are_for(result, tasks)

  var first_with = Map<(Str, [u8]), Size>(), ids = List<Size>()
  for number, task in tasks {
    invariant ids.size == number
      and every i, id in ids { id <= i and rules.share_code(tasks, id, i) }
    invariant every i, id in ids {
      tasks[i].code_name == "" or first_with.get(key_of(tasks[i])) == id
    }

    invariant every key, first in first_with {
      first < number and tasks[first].code_name != "" and key_of(tasks[first]) == key
    }

    if task.code_name.is_empty() {
      ids.push(number)
    } else {
      ids.push(first_with.get_or_insert(key_of(task), number))
    }
  }

  ids
}

// The bytes are part of the key, or a name that's used for two programs would run the wrong one.
fn key_of(task: Task) -> (Str, [u8]) { (task.code_name, task.code) }
