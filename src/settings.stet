// What the user asked for, which is the same for every catalog of a run.
import ./message
import ./rules
import ./survey
import ./template

pub data Settings {
  rules: rules.RulesFile,
  // Overrides the catalog's Language header.
  code: Text?,
  limits: survey.Limits,
  options: message.Options,
  template: template.Template? = none,
  fills_varieties: Bool = false,
}
