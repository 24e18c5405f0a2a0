// When an item's labels set it aside, supposing that it would be waiting on the maintainer.
import ./config { Config }
import ./steps { Step, has_comeback }
import ./turns { Role }

fn is_maintainers_act(step: Step, config: Config) -> Bool {
  step.role == :maintainer and match step.entry.deed {
    :comment(_) | :review(_, _) => true
    :labeled(label) => config.sets_aside(label)
    else => false
  }
}

// Whether the item had a label that sets it aside, just before each step. This works back from
// the labels that it has now, since a timeline doesn't tell of every change to them.
fn labeled_before(labels: [Text], steps: [Step], config: Config) -> List<Bool> {
  var present = Set.of(labels.filter(label => config.sets_aside(label)))
  var was_labeled = List.filled(steps.size, false)
  for index, step in reverse steps {
    match step.entry.deed {
      :labeled(label) => _ = present.swap_remove(label)
      :unlabeled(label) if config.sets_aside(label) => present.add(label)
      else => {}
    }

    was_labeled[index] = not present.is_empty()
  }

  was_labeled
}

// `endings` are the positions of the steps in which a contributor came back and so ended a hold.
pub data LabelHolds { holds_now: Bool, endings: List<Int> }

pub fn replay(opened_by: Role, labels: [Text], steps: [Step], config: Config) -> LabelHolds {
  // **A label holds an item just if a maintainer has acted since a contributor last came back.**
  claim result.holds_now
    == (labels.any(label => config.sets_aside(label)) and has_acted_last(opened_by, steps, config))

  was_labeled = labeled_before(labels, steps, config)
  var has_acted = opened_by == :maintainer, endings = List<Int>()
  for index, step in steps {
    invariant has_acted == has_acted_last(opened_by, steps[..index], config)

    if step.comeback() is not none {
      if has_acted and was_labeled[index] { endings.push(index) }
      has_acted = false
    } else if is_maintainers_act(step, config) {
      has_acted = true
    }
  }

  LabelHolds { holds_now: has_acted and labels.any(label => config.sets_aside(label)), endings }
}

spec fn acts(step: Step, config: Config) -> Bool {
  step.role == :maintainer
    and (step.entry.deed is :comment(_) | :review(_, _)
      or (step.entry.deed is :labeled(label) and config.sets_aside(label)))
}

pub spec fn has_acted_last(opened_by: Role, steps: [Step], config: Config) -> Bool {
  (opened_by == :maintainer and every step in steps { not has_comeback(step) })
    or any act in 0..steps.size {
      acts(steps[act], config) and every later in act..steps.size { not has_comeback(steps[later]) }
    }
}
