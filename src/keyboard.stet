// Lets real people answer the prompts, take orders, keep items on the menu and stop machines, a
// line at a time on standard input.
import io
import tasks
import time { TimeOfDay }
import ./floor { Report }
import ./kitchen { Label, Name }
import ./mail { Mail }
import ./pace { Pace }

// An answer names its job and not its worker, so that typing it twice can't confirm the next job.
fn parse(line: Str, now: Duration) -> Report? {
  (word, rest) = line.trim().cut(' ')
  operand = (try rest).trim()
  match word {
    "done" => :worker_answered(try operand.to_int(), :done)
    "busy" => :worker_busy(try operand.to_int())
    "pass" => :worker_answered(try operand.to_int(), :declined)
    "order" => :order(try parse_items(operand), now)
    "keep" => parse_keep(operand, now)
    "stop" => :stop(try Label.of(operand), now)
    else => none
  }
}

fn parse_items(text: Str) -> List<Text>? {
  var items = List<Text>()
  for item in text.split(',') { items.push(try Name.of(item.trim())) }
  items
}

// It's read from the end, since an item's name may have spaces, or even the word "until".
fn parse_keep(text: Str, now: Duration) -> Report? {
  (rest, clock) = text.cut_last(' ')
  item = try Label.of((try rest.trim().strip_suffix(" until")).trim())
  :keep(item, try TimeOfDay.parse(try clock), now)
}

// Passes on what's typed until the input ends. The night goes on after that, with nobody answering.
pub fn listen(pace: Pace) {
  // Nothing that's typed can pass for a machine's word.
  claim never uses Mail except [Mail.send_at]
  claim before Mail.send_at(_, report) {
    report is :order(_, _)
      | :keep(_, _, _)
      | :stop(_, _)
      | :worker_answered(_, :done | :declined)
      | :worker_busy(_)
  }

  io.each_stdin_line(line => {
    now = pace.now()
    if line.utf8() is some(text) and parse(text, now) is some(report) {
      Mail.send_at(now, report)  // After a pause, those that fell due meanwhile go first.
    } else if not line.trim().is_empty() {
      Log.line(
        "closeup: type done JOB, busy JOB, pass JOB, order ITEM, ITEM, keep ITEM until HH:MM or stop MACHINE"
      )
    }
  }) catch e {
    if not tasks.is_canceled() { Log.line("closeup: no more answers can be read: {e}") }
  }
}

test parse {
  "done 7", 5m                         => :worker_answered(7, :done)
  " busy  12 ", 5m                     => :worker_busy(12)
  "pass 12", 5m                        => :worker_answered(12, :declined)
  "pass", 5m                           => none
  "order fried chicken, cola,cola", 5m => :order(["fried chicken", "cola", "cola"], 5m)
  "done", 5m                           => none
  "done Ana", 5m                       => none
  "order ", 5m                         => none
  "order cola,", 5m                    => none
  "order co\tla", 5m                   => none
  " stop  big fryer ", 5m              => :stop("big fryer", 5m)
  "stop 1", 5m                         => :stop("1", 5m)
  "stop wok, pan", 5m                  => :stop("wok, pan", 5m)
  "stop ", 5m                          => none
  "stop big\tfryer", 5m                => none
  "start 1", 5m                        => none
}
