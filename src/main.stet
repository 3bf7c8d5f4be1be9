// first-hire JOB [--today DATE] [--through DATE]
//
// Prints an employer's duties for a new job. NATIONAL_URL and LOCAL_URL say where the two rule
// services are.
import cli
import io
import system
import time { Date }
import zone
import ./changes { find_changes }
import ./flaws { Flaw }
import ./job { Job, JobFile }
import ./law { Law, is_law_on }
import ./report
import ./services { Services }

const max_days_ahead = 2000

// Lists an employer's duties for a new job, from the rule services at NATIONAL_URL and LOCAL_URL.
data Options {
  job: cli.FileOrDash,  // a JSON file with the address, the start date and any answers
  today: Date?,         // the day to judge overdue duties by, in place of this computer's date
  through: Date?,       // the last day to list changes for, at most 2,000 days after the start
}

Options is cli.Cli {
  job as "JOB", today as "--today DATE", through as "--through DATE"
}

table Cause      | exit_code: u8 {
  bad_job        | 1
  bad_setting    | 2
  service_failed | 3
  flawed_records | 4
  output_lost    | 5
}

data Failure { cause: Cause, message: Text }

fn failure(cause: Cause, message: Str) -> Failure { Failure { cause, message } }

fn flawed(flaw: Flaw, day: Date?) -> Failure {
  when: Text = if day is some(first) { " on {first}" } else { "" }
  failure(:flawed_records, "the published rules have a mistake{when}: {flaw.message()}")
}

fn read_job(file: cli.FileOrDash) -> JobFile {
  JobFile.parse(io.reader_or_stdin(file.path()).read_all())
}

fn local_date() -> Date {
  here = zone.local(system.time_zone()) catch e {
    fail failure(:bad_setting, "can't tell the date without --today: {e}")
  }

  here.to_local(Clock.now()).date
}

// The last day whose changes are listed, or none if there's just the checklist.
fn last_day(start: Date, through: Date?, today: Date) -> Date? {
  if through is not none { return through }
  if today <= start { return none }
  Date.from_day_number(min(today.day_number(), start.day_number() + max_days_ahead))
}

// What follows the checklist.
fn changes_section(law: Law, job: Job, through: Date?, today: Date) -> Text {
  proved require is_law_on(law, job.facts.start)
  spec first = time.epoch_day(job.facts.start)
  claim if through is none and time.epoch_day(today) <= first { succeeds and result == "" }

  // Without the option, no change is hidden that has happened by today, up to the limit.
  claim if succeeds and through is none and time.epoch_day(today) > first {
    last = time.date_of_epoch_day(min(time.epoch_day(today), first + 2000))
    changes = find_changes(law, job, last)
    if changes.size == 0 {
      result == ""
    } else {
      result == report.render_changes(:since_start, changes, law, job, today)
    }
  }

  claim if succeeds and through is some(last) {
    result == report.render_changes(:ahead, find_changes(law, job, last), law, job, today)
  }

  last = last_day(job.facts.start, through, today) else return ""
  changes = find_changes(law, job, last) catch e { fail flawed(e.flaw, e.day) }
  if through is not none {
    return report.render_changes(:ahead, changes, law, job, today)
  }

  if changes.is_empty() {
    ""
  } else {
    report.render_changes(:since_start, changes, law, job, today)
  }
}

fn run(options: Options) {
  // All that's printed is the page for the job that was read, under all the rules for its address,
  // and then that job's changes.
  claim before io.write_stdout(printed) {
    any read_job returned file {
      any Services.rulebooks(_, address) returned books {
        address == file.address
          and any Law.on(date, given) returned law {
            date == file.start_date
              and identical(given, books)
              and any JobFile.checked(read, against, _) returned job {
                identical(read, file)
                  and identical(against, law)
                  and any report.render(shown_address, shown_law, shown_job, _) returned page {
                    shown_address == address
                      and identical(shown_law, law)
                      and identical(shown_job, job)
                      and any changes_section(first_law, same_job, through, _) returned changes {
                        identical(first_law, law)
                          and identical(same_job, job)
                          and through == options.through
                          and printed == page.bytes + changes.bytes
                      }
                  }
              }
          }
      }
    }
  }

  // What's overdue, and what can be done already, go by --today or else by the local date.
  claim before report.render(_, _, _, day) {
    (options.today == day or options.today is none and local_date returned day)
      and any JobFile.checked(_, _, checked_on) returned _ { checked_on == day }
  }

  claim before changes_section(_, _, _, day) {
    options.today == day or options.today is none and local_date returned day
  }

  claim Services.rulebooks.calls.size <= 1
  claim if succeeds { io.write_stdout returned _ }
  claim io.write_stdout.calls.size <= 1
  claim never uses Stdout except [io.write_stdout]

  services = Services.from_env() catch e { fail failure(:bad_setting, "{e}") }
  today = options.today else local_date()
  file = read_job(options.job) catch e { fail failure(:bad_job, "can't read the job: {e}") }
  if options.through is some(last)
      and not 0 <= time.days_between(file.start_date, last) <= max_days_ahead {
    fail failure(
      :bad_setting,
      "--through must be from the start date, {file.start_date}, to {max_days_ahead.with_commas()} days after it",
    )
  }

  books = services.rulebooks(file.address) catch e {
    fail match e {
      :unknown_address => failure(
        :bad_job,
        "the local service doesn't know \"{file.address}\". If that's right, check LOCAL_URL",
      )
      :unavailable(what, reason) => failure(:service_failed, "can't get {what}: {reason}")
    }
  }

  law = Law.on(file.start_date, books) catch flaw {
    fail flawed(flaw, last_day(file.start_date, options.through, today).map(_ => file.start_date))
  }

  job = file.checked(law, today) catch mistake { fail failure(:bad_job, mistake.message()) }

  changes = changes_section(law, job, options.through, today)

  io.write_stdout(report.render(file.address, law, job, today) + changes) catch e {
    fail failure(:output_lost, "the checklist is incomplete: {e}")
  }
}

fn main() -> u8 {
  options = cli.read<Options>("first-hire") catch e { return cli.report(e) }
  run(options) catch e {
    return io.report(e.cause.exit_code, "first-hire: {system.unquoted_line(e.message)}")
  }

  0
}
