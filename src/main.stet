// field-sheet FIELD [-o FILE] [--heading DEGREES]
import cli
import io
import system
import ./far
import ./job { Area, Job, stop_name }
import ./job_file
import ./load_table
import ./planner { Refusal }
import ./sheet

// Plans the flights that sow a field, and draws them on a sheet of SVG.
data Options {
  field: cli.File,    // a JSON file that describes the field and the drone
  out: cli.File?,     // save the sheet here, and don't print it
  heading: Degrees?,  // fly the passes this many degrees clockwise from north
}

type Degrees = F64 where 0.0 <= it <= 360.0, "must be from 0 to 360"

Options is cli.Cli {
  field as "FIELD", out as "-o --out FILE", heading as "--heading DEGREES"
}

type Failure = no_plan(Text) | bad_input(Text) | write_failed(Text)

// All that's printed or saved is the sheet of a checked plan, for the job that was read.
claim before deliver(drawn, _, _) {
  any sheet.draw(choice) returned text {
    text == drawn and any job_file.parse(_) returned job { choice.plan.job == job }
  }
}

claim never uses files except [files.read, deliver]
claim never uses Stdout except [deliver, cli.read, cli.report]  // cli prints the help.

fn run(options: Options) {
  claim if succeeds { deliver returned _ }

  // The sheet is only saved to a path that wasn't the field's file once the sheet was drawn.
  claim before io.save_or_print(out, _) {
    if out is some(path) {
      after sheet.draw(_) returned _ { io.is_same_file(path, options.field.path()) returned false }
    }
  }

  as_read = io.stat(options.field.path()) catch e { fail Failure.bad_input("{e}") }
  source = io.read(options.field.path()) catch e { fail Failure.bad_input("{e}") }
  job = job_file.parse(source) catch e {
    fail Failure.bad_input("{options.field.text()}: {e.message}")
  }

  refuse_overwrite(options, as_read)
  choice = planner.choose(job, options.heading) catch refusal {
    fail Failure.no_plan(explain(refusal, job))
  }

  deliver(sheet.draw(choice), options, as_read)
  io.print_error(sheet.summary(choice))
  if job.has_several_stops() {
    for stop in 0..job.stops.size { io.print_error(load_table.stop_line(choice.plan, stop)) }
  }

  for message in sheet.unsown_warnings(choice) { io.print_error("warning: {message}") }
  for area in far.areas(job) { warn_of_far(area) }
}

// The name is escaped, so that it can't add a line.
fn warn_of_far(area: Area) {
  name = if area.name.is_empty() { "" } else { " \"{area.name}\"" }
  line = "warning: {area.place}{name} is far from the field, so check its position"
  io.print_error("{system.unquoted_line(line)}")
}

// The output may have become the field's file during planning. A save follows a link only as it
// begins, so a last look from inside it leaves no moment for one to slip in.
fn deliver(drawn: Text, options: Options, as_read: io.Stat?) {
  refuse_overwrite(options, as_read)
  io.save_or_print(options.out?.path(), add => {
    refuse_overwrite(options, as_read)
    add(drawn)
  }) catch io.Error(e) {
    fail Failure.write_failed("{e}")
  }
}

// `as_read` tells the field's file even if it has been moved since.
fn refuse_overwrite(options: Options, as_read: io.Stat?) {
  claim if succeeds and options.out is some(file) {
    io.is_same_file(file.path(), options.field.path()) returned false
  }

  out = options.out?.path() else return
  is_field = {
    io.is_same_file(out, options.field.path()) or (as_read is not none and io.stat(out) == as_read)
  } catch e {
    fail Failure.write_failed("{e}")
  }

  if is_field {
    fail Failure.bad_input("--out would overwrite the field's file")
  }
}

fn explain(refusal: Refusal, job: Job) -> Text {
  match refusal {
    :refill_off_limits(stop, area) => {
      name = if area.name.is_empty() { "" } else { " ({area.name})" }
      "{blame(stop, job)}the refill point is in an area that's off limits{name}, or within clearance_m of it"
    }
    :refill_in_pond(stop) =>
      "{blame(stop, job)}the refill point is in a pond, where the drone can't land"
    :hopper_too_small => "a full hopper wouldn't sow a pass that's as long as it's wide"
    :step_too_large => "the hopper holds too few whole steps of load_step_kg to sow a pass that's as long as it's wide"
    :no_room => "no pass of this width fits in the field"
    :no_room_at_heading => "found no room for a pass at that heading, so try without --heading"
    :all_out_of_reach => "the drone can't get to any pass and back within its range"
    :all_under_least_load => "every flight would be under the least load"
  }
}

fn blame(stop: Size, job: Job) -> Text {
  if job.has_several_stops() { "{stop_name(stop)}: " } else { "" }
}

// Prints the message on standard error, with any control characters escaped, and returns the code.
fn report(exit_code: u8, message: Str) -> u8 {
  io.report(exit_code, "field-sheet: {system.unquoted_line(message)}")
}

fn main() -> u8 {
  options = cli.read<Options>("field-sheet") catch e { return cli.report(e) }
  run(options) catch failure {
    return match failure {
      :no_plan(message) => report(1, message)
      :bad_input(message) => report(2, message)
      :write_failed(message) => report(3, message)
    }
  }

  0
}
