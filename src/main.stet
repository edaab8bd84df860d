// The command: it reads and converts every catalog, and only then writes anything.
import cli
import io
import printf
import system
import ./conversion { Message }
import ./job { Job, Settings }
import ./message
import ./rules
import ./survey { Limits }
import ./syntax { Syntax }

// Converts gettext PO catalogs into JSON catalogs of ICU messages, and lists what it leaves out.
data Options {
  catalogs: List<cli.File>,
  rules: cli.File,              // JSON with each language's categories and their CLDR conditions
  out: cli.File,                // gets LANGUAGE.json and drafts/LANGUAGE.json
  max_count: Size = 1_000_000,  // check every count from 0 to this
  max_exceptions: Size = 10,    // the most for one category of one message
  language: Text?,              // use this in place of the Language header
  unflagged: Syntax?,           // how to read messages that have no format flag
  guess_count: Bool,            // write # for the placeholder that seems to be the count
} where not catalogs.is_empty(), "name at least one catalog"

Options is cli.Cli {
  catalogs as "CATALOG"
  out as "-o --out FOLDER"
  language as "--language CODE"
  unflagged as "--unflagged"
}

// Nothing is saved until every catalog has been converted. Then a language's file only gets its
// approved messages, and its drafts only go to the drafts folder.
claim before io.save(path, contents, _) {
  any convert_all(options) returned jobs {
    any job in jobs {
      is_saved_as(path, contents, options.out.path(), job, job.conversion.approved)
        or is_saved_as(
          path,
          contents,
          drafts_folder(options.out.path()),
          job,
          job.conversion.drafts,
        )
    }
  }
}

claim never uses files except [files.read, io.make_folders, io.save]

spec fn is_saved_as(
  path: Path,
  contents: [u8],
  folder: Path,
  job: Job,
  messages: [Message],
) -> Bool {
  path == catalog_path(folder, job) and conversion.is_file_of(contents, messages)
}

type Failure = bad_input(Text) | write_failed(Text)

fn read_settings(options: Options) -> Settings {
  source = io.read(options.rules.path()) catch e { fail Failure.bad_input("{e}") }
  Settings {
    rules: rules.parse_file(source) catch e {
      fail Failure.bad_input("{options.rules.text()}: {e.reason}")
    },
    language: options.language,
    limits: Limits { max_count: options.max_count, max_exceptions: options.max_exceptions },
    options: message.Options { unflagged: options.unflagged, guess_count: options.guess_count },
  }
}

fn convert_all(options: Options) -> List<Job> {
  // Each catalog has a job, which was made from the bytes in its file.
  claim if succeeds {
    result.size == options.catalogs.size and every at, file in options.catalogs {
      any io.read(path, _) returned bytes {
        path == file.path() and any job.run(_, given, _) returned done {
          given == bytes and identical(done, result[at])
        }
      }
    }
  }

  settings = read_settings(options)
  var jobs = List<Job>()
  for file in options.catalogs {
    bytes = io.read(file.path()) catch e { fail Failure.bad_input("{e}") }
    next = job.run(file.text(), bytes, settings) catch e {
      fail Failure.bad_input("{file.text()}: {e.reason}")
    }

    // Some disks ignore the case of a file's name.
    if jobs.first_where(done => done.language.equals_no_case_ascii(next.language)) is some(rival) {
      fail Failure.bad_input(
        "{rival.file_name} and {next.file_name} are both for {next.language}; give each its own --out"
      )
    }

    jobs.push(next)
  }

  jobs
}

fn drafts_folder(out: Path) -> Path { "{out}/drafts" }

fn catalog_path(folder: Path, job: Job) -> Path { "{folder}/{job.language}.json" }

spec fn is_no_input(output: Path, options: Options) -> Bool {
  io.is_same_file(options.rules.path(), output) returned false
    and every catalog in options.catalogs { io.is_same_file(catalog.path(), output) returned false }
}

fn check_outputs(jobs: [Job], options: Options) {
  claim if succeeds {
    every job in jobs {
      is_no_input(catalog_path(options.out.path(), job), options)
        and is_no_input(catalog_path(drafts_folder(options.out.path()), job), options)
    }
  }

  out = options.out.path()
  if io.is_same_file(out, drafts_folder(out)) {
    fail Failure.bad_input("the drafts folder leads back to the folder for approved messages")
  }

  for job in jobs {
    check_output(catalog_path(out, job), options)
    check_output(catalog_path(drafts_folder(out), job), options)
  }
}

fn check_output(output: Path, options: Options) {
  claim if succeeds { is_no_input(output, options) }

  for catalog in options.catalogs { check_apart(catalog, output) }
  check_apart(options.rules, output)
}

fn check_apart(input: cli.File, output: Path) {
  if io.is_same_file(input.path(), output) {
    fail Failure.bad_input("the output would overwrite {input.text()}")
  }
}

// Both files are written even if they're empty, so that nothing from an earlier run is left in
// them.
fn save_all(jobs: [Job], options: Options) {
  claim if succeeds {
    every job in jobs {
      (any io.save(path, contents, _) returned _ {
        is_saved_as(path, contents, options.out.path(), job, job.conversion.approved)
      })
        and any io.save(path, contents, _) returned _ {
          is_saved_as(path, contents, drafts_folder(options.out.path()), job, job.conversion.drafts)
        }
    }
  }

  // Each output has been found not to be any of the inputs.
  claim before io.save(path, _, _) { is_no_input(path, options) }

  out = options.out.path()
  io.make_folders(drafts_folder(out))

  // A path such as new/.. only leads somewhere once its folders exist.
  check_outputs(jobs, options)
  for job in jobs {
    io.save(catalog_path(out, job), conversion.to_json(job.conversion.approved))
    io.save(catalog_path(drafts_folder(out), job), conversion.to_json(job.conversion.drafts))
  }
}

// Returns whether every translation was carried over.
fn run(options: Options) -> Bool {
  claim if succeeds {
    any convert_all(_) returned jobs {
      (any save_all(saved, _) returned _ { identical(saved, jobs) })
        and result == every job in jobs { job.conversion.problems.size == 0 }
    }
  }

  jobs = convert_all(options)
  save_all(jobs, options) catch io.Error(e) { fail Failure.write_failed("{e}") }
  for job in jobs {
    for line in job.report() { Console.print(printf.replace_control_chars(line)) }
  }

  jobs.all(job => job.conversion.problems.is_empty())
}

fn main() -> u8 {
  options = cli.read<Options>("replural") catch e { return cli.report(e) }
  is_complete = run(options) catch failure {
    return match failure {
      :bad_input(reason) => io.report(2, "replural: {system.unquoted_line(reason)}")
      :write_failed(reason) => io.report(3, "replural: {system.unquoted_line(reason)}")
    }
  }

  if is_complete { 0 } else { 1 }
}
