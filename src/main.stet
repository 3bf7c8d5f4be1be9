// first-hire JOB [--today DATE] [--through DATE]
//
// Prints an employer's duties for a new job. NATIONAL_URL and LOCAL_URL say where the two rule
// services are.
import cli
import io
import system
import time { Date }
import zone
import ./changes { find_changes }
import ./flaws { Flaw }
import ./job { Job, JobFile }
import ./law { Law, is_law_on }
import ./report
import ./report_changes { render_changes }
import ./services { Services }
import ./span { Span }

// Lists an employer's duties for a new job, from the rule services at NATIONAL_URL and LOCAL_URL.
data Options {
  job: cli.FileOrDash,  // a JSON file with the address, the start date and any answers
  today: Date?,         // the day to judge overdue duties by, in place of this computer's date
  through: Date?,       // the last day to list changes for, at most 2,000 days after the start
}

Options is cli.Cli {
  job as "JOB", today as "--today DATE", through as "--through DATE"
}

table Cause      | exit_code: u8 {
  bad_job        | 1
  bad_setting    | 2
  service_failed | 3
  flawed_records | 4
  output_lost    | 5
}

data Failure { cause: Cause, message: Text }

fn failure(cause: Cause, message: Str) -> Failure { Failure { cause, message } }

// The message names the day, unless the user has only the start date in mind.
fn flawed(flaw: Flaw, day: Date, span: Span) -> Failure {
  when: Text = if span is :start_only { "" } else { " on {day}" }
  failure(:flawed_records, "the published rules have a mistake{when}: {flaw.message()}")
}

fn read_job(file: cli.FileOrDash) -> JobFile {
  JobFile.parse(io.reader_or_stdin(file.path()).read_all())
}

fn local_date() -> Date {
  here = zone.local(system.time_zone()) catch e {
    fail failure(:bad_setting, "can't tell the date without --today: {e}")
  }

  here.to_local(Clock.now()).date
}

// What follows the checklist.
fn changes_section(law: Law, job: Job, span: Span, today: Date) -> Text {
  proved require is_law_on(law, job.facts.start)
  claim if span is :start_only { succeeds and result == "" }
  claim if succeeds and span is :since_start(last) {
    changes = find_changes(law, job, last)
    if changes.size == 0 {
      result == ""
    } else {
      result == render_changes(:since_start, changes, law, job, today)
    }
  }

  claim if succeeds and span is :through(last) {
    result == render_changes(:ahead, find_changes(law, job, last), law, job, today)
  }

  match span {
    :start_only => ""
    :since_start(last) => {
      changes = find_changes(law, job, last)
      if changes.is_empty() { "" } else { render_changes(:since_start, changes, law, job, today) }
    }
    :through(last) => render_changes(:ahead, find_changes(law, job, last), law, job, today)
  }
}

fn run(options: Options) {
  // All that's printed is the page for the job that was read, under all the rules for its address,
  // and then that job's changes.
  claim before io.write_stdout(printed) {
    any read_job returned file {
      any Services.rulebooks(_, address) returned books {
        address == file.address
          and any Law.on(date, given) returned law {
            date == file.start_date
              and identical(given, books)
              and any JobFile.checked(read, against, _) returned job {
                identical(read, file)
                  and identical(against, law)
                  and any report.render(shown_address, shown_law, shown_job, _) returned page {
                    shown_address == address
                      and identical(shown_law, law)
                      and identical(shown_job, job)
                      and any changes_section(first_law, same_job, _, _) returned changes {
                        identical(first_law, law)
                          and identical(same_job, job)
                          and printed == page.bytes + changes.bytes
                      }
                  }
              }
          }
      }
    }
  }

  // What's overdue, and what can be done already, go by --today or else by the local date.
  claim before report.render(_, _, _, day) {
    (options.today == day or options.today is none and local_date returned day)
      and any JobFile.checked(_, _, checked_on) returned _ { checked_on == day }
  }

  // So do the changes, and they're for the days that this job's start date and the options give.
  claim before changes_section(_, listed_job, listed_span, day) {
    (options.today == day or options.today is none and local_date returned day)
      and any Span.choose(start, through, chosen_on) returned chosen {
        start == listed_job.facts.start
          and through == options.through
          and chosen_on == day
          and chosen == listed_span
      }
  }

  claim Services.rulebooks.calls.size <= 1
  claim if succeeds { io.write_stdout returned _ }
  claim io.write_stdout.calls.size <= 1
  claim never uses Stdout except [io.write_stdout]

  services = Services.from_env() catch e { fail failure(:bad_setting, "{e}") }
  today = options.today else local_date()
  file = read_job(options.job) catch e { fail failure(:bad_job, "can't read the job: {e}") }
  span = Span.choose(file.start_date, options.through, today) catch e {
    fail failure(:bad_setting, e.message())
  }

  books = services.rulebooks(file.address) catch e {
    fail match e {
      :unknown_address => failure(
        :bad_job,
        "the local service doesn't know \"{file.address}\". If that's right, check LOCAL_URL",
      )
      :unavailable(what, reason) => failure(:service_failed, "can't get {what}: {reason}")
    }
  }

  law = Law.on(file.start_date, books) catch flaw { fail flawed(flaw, file.start_date, span) }
  job = file.checked(law, today) catch mistake { fail failure(:bad_job, mistake.message()) }
  changes = changes_section(law, job, span, today) catch e { fail flawed(e.flaw, e.day, span) }

  io.write_stdout(report.render(file.address, law, job, today) + changes) catch e {
    fail failure(:output_lost, "the checklist is incomplete: {e}")
  }
}

fn main() -> u8 {
  options = cli.read<Options>("first-hire") catch e { return cli.report(e) }
  run(options) catch e {
    return io.report(e.cause.exit_code, "first-hire: {system.unquoted_line(e.message)}")
  }

  0
}
