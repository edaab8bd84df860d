// Evaluates the old formula and the new conditions at every count in the checked range. That's done
// once for a catalog, and each of its messages is then matched against the few groups that result.
import ./formula { Formula }
import ./rules { Category, Rules }

pub data Limits {
  max_count: Size,       // The checked range is from zero to this.
  max_exceptions: Size,  // This is for each category of each message.
}

// What the new system and the old one pick for a count.
pub data Pick { category: Category, form: Size }

// The counts that have one pick. `counts` only lists as many as could become exceptions.
pub data Group { size: Int, first: Size, last: Size, counts: List<Size> }

pub type Survey {
  pub readonly formula: Formula,
  pub readonly rules: Rules,
  pub readonly limits: Limits,
  pub readonly groups: Map<Pick, Group>,
}
  // Every count is in the group for its pick.
  claim every count in 0..@limits.max_count + 1 {
    is_covered(@groups, pick_for(@formula, @rules, count), count, @limits)
  }
  // A group has no other counts.
  claim every pick, group in @groups { is_sound(pick, group, @formula, @rules, @limits) }
  // A group's size is the true one.
  claim every pick, group in @groups {
    group.size == times_picked(pick, @formula, @rules, @limits.max_count + 1)
  }

// One of the two systems has no answer for this count.
pub data Undecided { count: Size, overlap: rules.Overlap? }

pub spec fn is_covered(groups: Map<Pick, Group>, pick: Pick?, count: Int, limits: Limits) -> Bool {
  pick is some(key)
    and groups.get(key) is some(group)
    and (group.size > limits.max_exceptions or group.counts.any(each => each == count))
}

pub spec fn is_sound(
  pick: Pick,
  group: Group,
  formula: Formula,
  rules: Rules,
  limits: Limits,
) -> Bool {
  group.size >= 1
    and group.counts.size == min(group.size, limits.max_exceptions)
    and group.first <= limits.max_count
    and pick_for(formula, rules, group.first) == pick
    and every count in group.counts {
      count <= limits.max_count and pick_for(formula, rules, count) == pick
    }
}

pub spec fn times_picked(pick: Pick, formula: Formula, rules: Rules, end: Int) -> Int {
  picks_below(end, formula, rules).count(each => each == pick)
}

// What's picked for each count from 0.
pub spec fn picks_below(end: Int, formula: Formula, rules: Rules) -> [Pick?] {
  range_list(0, end)
    .map(count => if Size.of(count) is some(size) { pick_for(formula, rules, size) } else { none })
}

// The number of checked counts whose pick passes the test.
pub spec fn Survey.count_where(self, passes: fn(Pick) -> Bool) -> Int {
  picks_below(@limits.max_count + 1, @formula, @rules)
    .count(each => each is some(pick) and passes(pick))
}

// So counts can be added up a group at a time.
pub proof fn groups_add_up(survey: Survey, passes: fn(Pick) -> Bool) {
  claim survey.count_where(passes)
    == survey.groups.entry_list().sum(entry => if passes(entry.key) { entry.value.size } else { 0 })

  picks = picks_below(survey.limits.max_count + 1, survey.formula, survey.rules)
  counted_by_key(picks, survey.groups, passes)
}

proof fn counted_by_key(picks: [Pick?], groups: Map<Pick, Group>, passes: fn(Pick) -> Bool) {
  require every each in picks { each is some(pick) and groups.has(pick) }
  claim picks.count(each => each is some(pick) and passes(pick))
    == groups.entry_list()
      .sum(entry => if passes(entry.key) { picks.count(each => each == entry.key) } else { 0 })

  if picks.size > 0 { counted_by_key(picks[..picks.size - 1], groups, passes) }
}

pub fn pick_for(formula: Formula, rules: Rules, count: Size) -> Pick? {
  claim if result is some(pick) {
    formula.form_for(count) == pick.form and rules.category_for(count) == pick.category
  }

  category = rules.category_for(count) catch rules.Overlap(_) { return none }
  Pick { category, form: try formula.form_for(count) }
}

pub fn Survey.new(take formula: Formula, take rules: Rules, limits: Limits) -> Survey {
  claim if succeeds {
    result.formula == old formula and result.rules == old rules and result.limits == limits
  }

  var groups = Map<Pick, Group>()
  for count in 0..limits.max_count + 1 {
    invariant every done in 0..count {
      is_covered(groups, pick_for(formula, rules, done), done, limits)
    }

    invariant every pick, group in groups { is_sound(pick, group, formula, rules, limits) }
    invariant every pick: Pick {
      (groups.get(pick)?.size else 0) == times_picked(pick, formula, rules, count)
    }

    pick = pick_for(formula, rules, count)
      else fail Undecided { count, overlap: overlap_at(rules, count) }
    edit group =
      groups.get_or_insert(pick, Group { size: 0, first: count, last: count, counts: [] })
    group.size += 1
    group.last = count
    if group.size <= limits.max_exceptions { group.counts.push(count) }
  }

  Survey { formula, rules, limits, groups }
}

fn overlap_at(rules: Rules, count: Size) -> rules.Overlap? {
  _ = rules.category_for(count) catch overlap { return overlap }
  none
}
