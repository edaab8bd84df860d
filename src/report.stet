// Words the report that a run prints.
import json
import ./conversion { Conversion }
import ./job { Job }
import ./new_catalog { Problem }
import ./rules { Category }
import ./survey { Survey }
import ./template { Template }
import ./variety { Filling }

// Lists what was left out, and gives the totals. A template has no drafts, whatever its flags say.
pub fn for_template(template: Template) -> List<Text> {
  var lines =
    template.problems.map(problem => left_out(template.file_name, problem, is_draft: false))
  written = template.messages.size.with_noun("source message", "source messages")
  lines.push("{template.file_name}: {written}, {template.problems.size} left out")
  lines
}

// Says how the forms line up with the categories, lists what was left out, and gives the totals.
pub fn for_job(job: Job, fillings: [Filling]) -> List<Text> {
  name = job.file_name
  var lines = List<Text>()

  // gettext went by the path, so a wrong header may have gone unnoticed until now.
  if not job.is_code_named {
    lines.push("{name}: its Language header says {job.code}, so it goes to {job.code}.json")
  }

  if job.survey is some(survey) { lines.push("{name}: {correspondence(survey)}") }
  for problem in job.conversion.problems {
    lines.push(left_out(name, problem, problem.entry.is_draft()))
  }

  for filling in fillings {
    for problem in filling.conversion.problems {
      lines.push("{name}: filling from {left_out(filling.file_name, problem, is_draft: false)}")
    }
  }

  lines.push("{name}: {totals(job.conversion)}")
  for filling in fillings {
    lines.push("{name}: {filling.conversion.approved.size} filled from {filling.file_name}")
  }

  lines
}

fn left_out(file_name: Str, problem: Problem, is_draft: Bool) -> Text {
  entry = problem.entry
  kind = if is_draft { "draft " } else { "" }
  context = if entry.context is some(text) { " (context {json.quote(text)})" } else { "" }
  "{file_name}:{entry.line}: left out {kind}{json.quote(entry.source)}{context}: {problem.reason}"
}

fn totals(conversion: Conversion) -> Text {
  drafts = conversion.drafts.size.with_noun("draft", "drafts")
  "{conversion.approved.size} approved, {drafts}, {conversion.untranslated} untranslated, "
    + "{conversion.problems.size} left out"
}

fn correspondence(survey: Survey) -> Text {
  var matches = List<Text>()
  for category in Category.all {
    forms = survey.groups.keys().filter(pick => pick.category == category).map(pick => pick.form)
    if not forms.is_empty() {
      matches.push("{category.name} is form {forms.sorted().map(form => "{form}").join(" or ")}")
    }
  }

  "for counts 0 to {survey.limits.max_count}, {matches.join(", ")}"
}
