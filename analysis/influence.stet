// Follows influence backward from a trace's assertions.

import ./dependencies { Inputs, are_inputs_of }
import ./meaning { depends_on, has_bearing }
import ./trace { Step }

pub spec fn are_marks_of(marks: [Bool], steps: [Step]) -> Bool {
  marks.size == steps.size and every at, mark in marks { mark == has_bearing(steps, at) }
}

// Marks each step that has a bearing on an assertion. A step only depends on earlier ones, so its
// mark is settled by the time that one backward pass reaches it.
pub fn mark(steps: [Step], inputs: [Inputs]) -> List<Bool> {
  proved require are_inputs_of(inputs, steps)
  claim are_marks_of(result, steps)

  var marks = steps.map(step => step.is_assertion)
  for at in reverse 0..steps.size {
    invariant marks.size == steps.size
    invariant every each, mark in marks {
      if mark { has_bearing(steps, each) }
    }

    invariant every each, step in steps {
      if step.is_assertion { marks[each] }
    }

    invariant every later in at..steps.size {
      has_bearing(steps, later) == marks[later] and every source in inputs[later].sources {
        if marks[later] { marks[source] }
      }
    }

    if marks[at] { mark_all(edit marks, inputs[at].sources) }
  }

  marks
}

fn mark_all(edit marks: List<Bool>, sources: [Size]) {
  proved require every source in sources { source < marks.size }
  claim marks.size == old marks.size
  claim every at, mark in marks { mark == ((old marks)[at] or sources.has(at)) }

  for source in sources { marks[source] = true }
}
