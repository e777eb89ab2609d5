// Generated histories of runs, which are compared with the models in models/.
import json
import server/scenarios { CommandResult, run_command, write_file }
import ../decoding { Decoding }
import ../reports
import ../main { with_tool }
import ./models/blogs { Blogs, Step }
import ./models/outages { Found, Mishap, Outages }
import ./models/picks { Picks, Round }
import ./helpers {
  after, backdated, contents_of, down, error_page, keep_going, not_a_feed, nothing_at, print_feed,
}

// Runs the command an hour after each step, and compares the entries and the warnings that it
// prints with the model's.
fn check_history(steps: [Step]) {
  first: List<Step> = [
    :publish(:cy, :id_and_link, 1),
    :publish(:bo, :id_and_link, 1),
    :publish(:cy, :link, 2),
  ]

  with_tool(() => {
    var model = Blogs.new()
    for step in first + steps {
      now = after(1h)
      for (name, text) in model.files_after(step, now) { write_file(name, text) }

      result = run_command(print_feed)
      ids = Decoding.decode(result.stdout).items.map(item => copy item.id)
      expect result.exit_code == 0
      expect result.stdout.cut_text("</updated>\n").1 == model.expected_entries(ids) + "</feed>\n"

      warnings = model.expected_warnings()
      lines = result.stderr.lines()
      typos = model.expected_typos().map(link => nothing_at(link))
      expect lines.size == warnings.size + typos.size
      expect lines[warnings.size..].map(line => "{line}\n") == typos
      for at, (file, id) in warnings {
        expect "{lines[at]}\n" == backdated(file, id else lines[at].cut_last(' ').1 else "")
      }
    }
  })
}

type Steps = List<Step> where it.size <= 16

test "whatever blogs do with their RSS and Atom files, the feed is a model's" (steps: Steps)
    with scenarios {
  set_time_limit(120s)
  check_history(steps)
}

// A quick test run draws few histories, so this one has every kind of step.
test "a history of edits, reposts, stale files and limits gives the model's feeds" with scenarios {
  check_history([
    :repost_or_drop(0, :ann, 3),
    :publish(:cy, :id, 3),
    :publish(:ann, :nothing, 1),
    :publish(:ann, :nothing, 1),
    :set_limits(3, 3),
    :revise(0, :content, false),
    :serve_stale(:cy, 0),
    :revise(0, :link, false),
    :undo(0, false),
    :undo(0, false),
    :change_id(0),
    :revise(1, :author, true),
    :serve_stale(:bo, 0),
    :undo(1, false),
    :undo(1, true),
    :withdraw_or_restore(0),
    :repost_or_drop(0, :ann, 0),
    :withdraw_or_restore(0),
    :set_limits(0, 3),
    :set_limits(3, 0),
  ])
}

test "a history of hiding and showing posts gives the model's feeds" with scenarios {
  check_history([
    :set_limits(3, 0),
    :repost_or_drop(2, :ann, 3),
    :hide_or_show(2),
    :hide_ahead(:bo),
    :publish(:bo, :link, 3),
    :hide_or_show(1),
    :revise(1, :link, true),
    :serve_stale(:bo, 0),
    :change_id(1),
    :withdraw_or_restore(2),
    :hide_or_show(2),
    :undo(1, true),
    :hide_or_show(1),
    :publish(:ann, :nothing, 1),
    :hide_or_show(4),
  ])
}

// Runs the command an hour after each step. Its twin has a state folder of its own, and is really
// given the contents that the model says stand in.
fn check_outages(steps: [(Step, Mishap, Bool)]) {
  first: List<(Step, Mishap, Bool)> = [
    (:publish(:cy, :id_and_link, 1), :go_down_or_up(:ann), true),
    (:publish(:bo, :link, 2), :nothing, true),
  ]

  with_tool(() => {
    var writers = Blogs.new(), model = Outages.new()
    for (step, mishap, may_go_on) in first + steps {
      now = after(1h)
      served = Map.of_pairs(writers.files_after(step, now))
      model.apply(mishap)
      found = model.find(served, now)
      write_file("feeds.json", outages.config_of(found, writers.hide))
      for one in found {
        write_file(
          one.line.file,
          if one.down_since is none { served[one.line.file] } else { error_page },
        )
      }

      command = if may_go_on { keep_going } else { print_feed }
      result = run_command("{command} --report report.json")
      down_files = found.filter(one => one.down_since is not none).map(one => copy one.line.file)
      if down_files.first() is some(file) and (not may_go_on or down_files.size == found.size) {
        expect result == CommandResult { exit_code: 1, stderr: "onefeed: {file}: {not_a_feed}\n" }
        continue
      }

      model.save(found)
      for one in found {
        write_file(one.line.file, one.contents else "<rss><channel/></rss>")
      }

      twin = run_command("feeds.json --state twin --report twin.json")
      expect twin.exit_code == 0

      warnings = found.filter_map(one => down(one.line.file, try one.down_since))
        + twin.stderr.lines()
          .filter(line => not down_files.any(file => line.starts_with("onefeed: {file}:")))
          .map(line => "{line}\n")

      exit_code: Int = if down_files.is_empty() { 0 } else { 4 }
      expect result == CommandResult { exit_code, stdout: twin.stdout, stderr: warnings.join("") }
      expect_twins_report(found)
    }
  })
}

fn expect_twins_report(found: [Found]) {
  [rows, twins] = ["report.json", "twin.json"].map(name => {
    json.decode<List<reports.Row>>(contents_of(name))
  }) else panic("there are two")

  expect rows.size == found.size
  for at, one in found {
    expect rows[at].status.name == one.status()
    expect rows[at] == reports.Row {
      ..twins[at],
      status: rows[at].status,
      problem: one.down_since.map(_ => copy not_a_feed),
      down_since: one.down_since,
    }
  }
}

type Troubles = List<(Step, Mishap, Bool)> where it.size <= 12

test "whatever goes down, the feed is the one that unchanged files would give" (steps: Troubles)
    with scenarios {
  set_time_limit(120s)
  check_outages(steps)
}

// A quick test run draws few histories, so this one has every kind of mishap.
test "a history of outages and config changes gives its twin's feeds" with scenarios {
  check_outages([
    (:publish(:ann, :nothing, 3), :go_down_or_up(:ann), false),
    (:repost_or_drop(0, :bo, 0), :nothing, true),
    (:revise(0, :content, true), :nothing, true),
    (:serve_stale(:cy, 1), :nothing, false),
    (:publish(:cy, :id, 3), :go_down_or_up(:cy), false),
    (:withdraw_or_restore(1), :nothing, true),
    (:withdraw_or_restore(1), :go_down_or_up(:bo), true),
    (:undo(0, false), :go_down_or_up(:ann), true),
    (:change_id(0), :go_down_or_up(:ann), true),
    (:revise(1, :title, false), :rename_or_undo(:cy), true),
    (:revise(1, :link, false), :rename_or_undo(:cy), true),
    (:publish(:ann, :id, 0), :move_or_undo(:bo), true),
    (:publish(:ann, :id, 1), :go_down_or_up(:cy), true),
    (:publish(:bo, :id, 1), :leave_or_join(:cy), true),
    (:publish(:bo, :id, 2), :go_down_or_up(:cy), true),
    (:publish(:bo, :id, 3), :leave_or_join(:cy), true),
    (:publish(:cy, :link, 3), :go_down_or_up(:bo), true),
  ])
}

// Runs the command after each round, and compares the posts that it prints with the model's.
fn check_picks(rounds: [Round]) {
  with_tool(() => {
    var model = Picks.new()
    for round in rounds {
      for (name, text) in model.files_after(round) { write_file(name, text) }
      result = run_command(print_feed)
      expect result.exit_code == 0 and result.stderr == ""

      items = Decoding.decode(result.stdout).items
      expect items.map(item => "{item.id} {item.authors.join("")}: {item.title.text}").sorted()
        == model.expected()
    }
  })
}

type Rounds = List<Round> where it.size <= 10

test "however often blogs link to a post, it shows once in its own words, unless it's hidden" (
  rounds: Rounds,
) with scenarios {
  set_time_limit(120s)
  check_picks(rounds)
}
