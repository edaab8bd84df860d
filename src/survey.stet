// Evaluates the old formula and the new conditions at every count in the checked range. That's done
// once for a catalog, and each of its messages is then matched against the few groups that result.
import ./formula { Formula }
import ./rules { Category, Rules }

pub data Limits {
  max_count: Size,       // The checked range is from zero to this.
  max_exceptions: Size,  // This is for each category of each message.
}

// What the new system and the old one pick for a count.
pub data Pick { category: Category, form: Size }

// The counts that have one pick. `counts` only lists as many as could become exceptions.
pub data Group { size: Int, first: Size, last: Size, counts: List<Size> }

pub type Survey {
  pub readonly formula: Formula,
  pub readonly rules: Rules,
  pub readonly limits: Limits,
  pub readonly groups: Map<Pick, Group>,
}
  // Every count is in the group for its pick.
  claim every count in 0..@limits.max_count + 1 {
    is_covered(@groups, pick_for(@formula, @rules, count), count, @limits)
  }
  // A group has no other counts.
  claim every pick, group in @groups { is_sound(pick, group, @formula, @rules, @limits) }

// One of the two systems has no answer for this count.
pub data Undecided { count: Size, overlap: rules.Overlap? }

pub spec fn is_covered(groups: Map<Pick, Group>, pick: Pick?, count: Int, limits: Limits) -> Bool {
  pick is some(key)
    and groups.get(key) is some(group)
    and (group.size > limits.max_exceptions or group.counts.any(each => each == count))
}

pub spec fn is_sound(
  pick: Pick,
  group: Group,
  formula: Formula,
  rules: Rules,
  limits: Limits,
) -> Bool {
  group.size >= 1
    and group.counts.size <= group.size
    and group.first <= limits.max_count
    and pick_for(formula, rules, group.first) == pick
    and every count in group.counts {
      count <= limits.max_count and pick_for(formula, rules, count) == pick
    }
}

pub fn pick_for(formula: Formula, rules: Rules, count: Size) -> Pick? {
  category = rules.category_for(count) catch rules.Overlap(_) { return none }
  Pick { category, form: try formula.form_for(count) }
}

pub fn Survey.new(take formula: Formula, take rules: Rules, limits: Limits) -> Survey {
  claim if succeeds {
    result.formula == old formula and result.rules == old rules and result.limits == limits
  }

  var groups = Map<Pick, Group>()
  for count in 0..limits.max_count + 1 {
    invariant every done in 0..count {
      is_covered(groups, pick_for(formula, rules, done), done, limits)
    }

    invariant every pick, group in groups { is_sound(pick, group, formula, rules, limits) }

    pick = pick_for(formula, rules, count)
      else fail Undecided { count, overlap: overlap_at(rules, count) }
    edit group =
      groups.get_or_insert(pick, Group { size: 0, first: count, last: count, counts: [] })
    group.size += 1
    group.last = count
    if group.size <= limits.max_exceptions { group.counts.push(count) }
  }

  Survey { formula, rules, limits, groups }
}

fn overlap_at(rules: Rules, count: Size) -> rules.Overlap? {
  _ = rules.category_for(count) catch overlap { return overlap }
  none
}
