// The command: it reads and converts every catalog, and only then writes anything.
import cli
import io
import json
import printf
import system
import ./job { Job }
import ./message
import ./new_catalog
import ./report
import ./rules
import ./settings { Settings }
import ./survey { Limits }
import ./syntax { Syntax }
import ./template { Template }
import ./variety { FilledJob }

// Converts gettext PO catalogs into JSON catalogs of ICU messages, and lists what it leaves out.
data Options {
  catalogs: List<cli.File>,
  rules: cli.File,              // JSON with each language's categories and their CLDR conditions
  out: cli.File,                // gets LANGUAGE.json and drafts/LANGUAGE.json
  template: cli.File?,          // the app's template; adds source/messages.json and guide.json
  max_count: Size = 1_000_000,  // check every count from 0 to this
  max_exceptions: Size = 10,    // the most for one category of one message
  language: Text?,              // use this in place of the Language header
  unflagged: Syntax?,           // how to read messages that have no format flag
  guess_count: Bool,            // write # for the placeholder that seems to be the count
  fill_varieties: Bool,         // fill the gaps in a catalog such as de_AT's from de's
} where not catalogs.is_empty(), "name at least one catalog"

Options is cli.Cli {
  catalogs as "CATALOG"
  out as "-o --out FOLDER"
  template as "--template PATH"
  language as "--language CODE"
  unflagged as "--unflagged"
}

// Nothing is saved until every catalog has been converted. Then a language's file only gets its
// approved messages and those that were filled in, and its drafts only go to the drafts folder.
// Source text and the guide only go to their own two files.
claim before io.save(path, contents, _) {
  any convert_all(options, settings) returned jobs {
    is_output(path, contents, options.out.path(), jobs, settings)
  }
}

// With a template, one call works in every language.
claim before io.save(_, _, _) {
  any convert_all(_, settings) returned jobs {
    settings.template is not some(template) or every filled in jobs { filled.follows(template) }
  }
}

// Nothing is filled unless that's asked for, and then never in place of a variety's own message.
claim before io.save(_, _, _) {
  any convert_all(options, _) returned jobs {
    every filled in jobs {
      filled.only_adds() and (options.fill_varieties or filled.fillings.size == 0)
    }
  }
}

claim never uses files except [files.read, io.make_folders, io.save]

spec fn is_output(
  path: Path,
  contents: [u8],
  out: Path,
  jobs: [FilledJob],
  settings: Settings,
) -> Bool {
  (settings.template is some(template)
      and (is_saved_as_source(path, contents, out, template)
        or is_saved_as_guide(path, contents, out, template)))
    or any filled in jobs {
      is_saved_as_approved(path, contents, out, filled)
        or is_saved_as_drafts(path, contents, out, filled.job)
    }
}

spec fn is_saved_as_approved(path: Path, contents: [u8], out: Path, filled: FilledJob) -> Bool {
  path == catalog_path(out, filled.job)
    and new_catalog.is_file_of(contents, filled.job.conversion.approved + filled.added())
}

spec fn is_saved_as_drafts(path: Path, contents: [u8], out: Path, job: Job) -> Bool {
  path == catalog_path(drafts_folder(out), job)
    and new_catalog.is_file_of(contents, job.conversion.drafts)
}

spec fn is_saved_as_source(path: Path, contents: [u8], out: Path, template: Template) -> Bool {
  path == messages_path(out) and new_catalog.is_file_of(contents, template.messages)
}

spec fn is_saved_as_guide(path: Path, contents: [u8], out: Path, template: Template) -> Bool {
  path == guide_path(out) and json.means(contents, template.guide)
}

type Failure = bad_input(Text) | write_failed(Text)

fn read_settings(options: Options) -> Settings {
  bytes = io.read(options.rules.path()) catch e { fail Failure.bad_input("{e}") }
  message_options = message.Options {
    unflagged: options.unflagged,
    guess_count: options.guess_count,
  }

  Settings {
    rules: rules.parse_file(bytes) catch e {
      fail Failure.bad_input("{options.rules.text()}: {e.reason}")
    },
    code: options.language,
    limits: Limits { max_count: options.max_count, max_exceptions: options.max_exceptions },
    options: message_options,
    template: if options.template is some(file) {
      read_template(file, message_options)
    } else {
      none
    },
    fills_varieties: options.fill_varieties,
  }
}

fn read_template(file: cli.File, options: message.Options) -> Template {
  bytes = io.read(file.path()) catch e { fail Failure.bad_input("{e}") }
  template.read(file.text(), bytes, options) catch e {
    fail Failure.bad_input("{file.text()}: line {e.line}: {e.reason}")
  }
}

fn convert_all(options: Options, settings: Settings) -> List<FilledJob> {
  claim if succeeds {
    any run_jobs(given, _) returned jobs {
      identical(given, options) and variety.are_filled_from(result, jobs, settings)
    }
  }

  claim if succeeds {
    every filled in result { filled.is_as_asked(settings) }
  }

  variety.fill_all(run_jobs(options, settings), settings) catch variety.Unfillable(e) {
    fail Failure.bad_input("{e.file_name}: {e.reason}")
  }
}

fn run_jobs(options: Options, settings: Settings) -> List<Job> {
  // Each catalog has a job, which was made from the bytes in its file.
  claim if succeeds {
    result.size == options.catalogs.size and every at, file in options.catalogs {
      any io.read(path, _) returned bytes {
        path == file.path() and any job.run(_, given, _) returned done {
          given == bytes and identical(done, result[at])
        }
      }
    }
  }

  claim if succeeds
      and settings.template is some(template)
      and template.options == settings.options {
    every job in result { job.conversion.follows(template) }
  }

  var jobs = List<Job>()
  for file in options.catalogs {
    bytes = io.read(file.path()) catch e { fail Failure.bad_input("{e}") }
    next = job.run(file.text(), bytes, settings) catch e {
      fail Failure.bad_input("{file.text()}: {e.reason}")
    }

    // Some disks ignore the case of a file's name.
    if jobs.first_where(done => done.code.equals_no_case_ascii(next.code)) is some(rival) {
      fail Failure.bad_input(
        "{rival.file_name} and {next.file_name} are both for {next.code}; give each its own --out"
      )
    }

    jobs.push(next)
  }

  jobs
}

fn drafts_folder(out: Path) -> Path { "{out}/drafts" }

fn catalog_path(folder: Path, job: Job) -> Path { "{folder}/{job.code}.json" }

fn source_folder(out: Path) -> Path { "{out}/source" }

// The name is data, as a language's is, so a link there can't lead source text into a catalog.
fn source_path(out: Path, name: Str) -> Path { "{source_folder(out)}/{name}" }

fn messages_path(out: Path) -> Path { source_path(out, "messages.json") }

fn guide_path(out: Path) -> Path { source_path(out, "guide.json") }

spec fn is_no_input(output: Path, options: Options) -> Bool {
  io.is_same_file(options.rules.path(), output) returned false
    and (options.template is not some(file) or io.is_same_file(file.path(), output) returned false)
    and every catalog in options.catalogs { io.is_same_file(catalog.path(), output) returned false }
}

fn check_outputs(jobs: [FilledJob], options: Options) {
  claim if succeeds {
    every filled in jobs {
      is_no_input(catalog_path(options.out.path(), filled.job), options)
        and is_no_input(catalog_path(drafts_folder(options.out.path()), filled.job), options)
    }
  }

  out = options.out.path()
  if io.is_same_file(out, drafts_folder(out)) {
    fail Failure.bad_input("the drafts folder leads back to the folder for approved messages")
  }

  for filled in jobs {
    check_output(catalog_path(out, filled.job), options)
    check_output(catalog_path(drafts_folder(out), filled.job), options)
  }
}

fn check_source_outputs(options: Options) {
  claim if succeeds {
    is_no_input(messages_path(options.out.path()), options)
      and is_no_input(guide_path(options.out.path()), options)
  }

  out = options.out.path()
  if io.is_same_file(source_folder(out), out)
      or io.is_same_file(source_folder(out), drafts_folder(out)) {
    fail Failure.bad_input("the source folder is also a folder for translations")
  }

  check_output(messages_path(out), options)
  check_output(guide_path(out), options)
}

fn check_output(output: Path, options: Options) {
  claim if succeeds { is_no_input(output, options) }

  for catalog in options.catalogs { check_apart(catalog, output) }
  check_apart(options.rules, output)
  if options.template is some(file) { check_apart(file, output) }
}

fn check_apart(input: cli.File, output: Path) {
  if io.is_same_file(input.path(), output) {
    fail Failure.bad_input("the output would overwrite {input.text()}")
  }
}

// Each file is written even if it's empty, so that nothing from an earlier run is left in it.
fn save_all(jobs: [FilledJob], settings: Settings, options: Options) {
  claim if succeeds {
    every filled in jobs {
      (any io.save(path, contents, _) returned _ {
        is_saved_as_approved(path, contents, options.out.path(), filled)
      })
        and any io.save(path, contents, _) returned _ {
          is_saved_as_drafts(path, contents, options.out.path(), filled.job)
        }
    }
  }

  claim if succeeds and settings.template is some(template) {
    (any io.save(path, contents, _) returned _ {
      is_saved_as_source(path, contents, options.out.path(), template)
    })
      and any io.save(path, contents, _) returned _ {
        is_saved_as_guide(path, contents, options.out.path(), template)
      }
  }

  claim before io.save(path, contents, _) {
    is_output(path, contents, options.out.path(), jobs, settings)
  }

  // Each output has been found not to be any of the inputs.
  claim before io.save(path, _, _) { is_no_input(path, options) }

  out = options.out.path()
  io.make_folders(drafts_folder(out))
  if settings.template is not none { io.make_folders(source_folder(out)) }

  // A path such as new/.. only leads somewhere once its folders exist.
  check_outputs(jobs, options)
  if settings.template is some(template) {
    check_source_outputs(options)
    io.save(messages_path(out), new_catalog.to_json(template.messages))
    io.save(guide_path(out), template.guide_json())
  }

  for filled in jobs {
    job = filled.job
    io.save(catalog_path(out, job), filled.approved_json())
    io.save(catalog_path(drafts_folder(out), job), new_catalog.to_json(job.conversion.drafts))
  }
}

// Returns whether every translation and every source message was carried over.
fn run(options: Options) -> Bool {
  claim if succeeds {
    any convert_all(_, settings) returned jobs {
      (any save_all(saved, given, _) returned _ {
        identical(saved, jobs) and identical(given, settings)
      })
        and result
          == ((settings.template is not some(template) or template.problems.size == 0)
            and every filled in jobs {
              filled.job.conversion.problems.size == 0
                and every filling in filled.fillings { filling.conversion.problems.size == 0 }
            })
    }
  }

  settings = read_settings(options)
  jobs = convert_all(options, settings)
  save_all(jobs, settings, options) catch io.Error(e) { fail Failure.write_failed("{e}") }
  if settings.template is some(template) { print_report(report.for_template(template)) }
  for filled in jobs { print_report(report.for_job(filled.job, filled.fillings)) }

  (settings.template is not some(template) or template.problems.is_empty())
    and jobs.all(filled => filled.is_complete())
}

fn print_report(lines: [Text]) {
  for line in lines { Console.print(printf.replace_control_chars(line)) }
}

pub fn main() -> u8 {
  options = cli.read<Options>("replural") catch e { return cli.report(e) }
  is_complete = run(options) catch failure {
    return match failure {
      :bad_input(reason) => io.report(2, "replural: {system.unquoted_line(reason)}")
      :write_failed(reason) => io.report(3, "replural: {system.unquoted_line(reason)}")
    }
  }

  if is_complete { 0 } else { 1 }
}
