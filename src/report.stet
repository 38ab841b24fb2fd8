// Words a plan for the operator.
import io
import printf
import time
import ./archive { Archive }
import ./companions { Companions }
import ./frames { Disagreement, Sighting }
import ./gaps { Gap }
import ./plan { Plan, Survey }
import ./runs

type Page { text: Text = "" }

// Names come from files that others wrote, and mustn't be able to forge a line.
fn Page.line(edit self, line: Str) {
  @text.add(printf.replace_control_chars(line))
  @text.push('\n')
}

pub fn count(number: i128, noun: Str) -> Text {
  "{number.text().with_commas()} {noun}{if number == 1 { "" } else { "s" }}"
}

// The frames on which one set of files disagree in one way.
data Dispute { files: List<Size>, kind: Disagreement, frames: Size, first: Sighting }

fn disputes_in(survey: Survey) -> List<Dispute> {
  var disputes = Map<(List<Size>, Disagreement), Dispute>()
  for frame in survey.frames {
    kind = frame.disagreement(survey.satellite.tolerance) else continue
    files = frame.holders()
    first = frame.earliest()
    edit dispute = disputes.get_or_insert((files, kind), Dispute { files, kind, frames: 0, first })
    dispute.frames += 1
    if first.time < dispute.first.time { dispute.first = first }
  }

  disputes.values().sorted_by(dispute => dispute.first.time)
}

// For each file, why it's kept.
fn reasons(chosen: Plan) -> List<List<Text>> {
  var needed_for = List.filled(chosen.kept.size, 0)
  var all = List.filled(chosen.kept.size, List<Text>())
  for survey in chosen.surveys {
    for frame in survey.frames {
      if frame.holders().filter(file => chosen.kept[file]) is [only] { needed_for[only] += 1 }
    }

    for dispute in disputes_in(survey) {
      for file in dispute.files { _ = all[file].push_unique("in a disagreement") }
    }

    for period in survey.unclear {
      for file in period.files { _ = all[file].push_unique("near an unclear restart") }
    }
  }

  for file, needed in needed_for {
    if needed > 0 { all[file].insert(0, "needed for {count(needed, "frame")}") }
  }

  all
}

fn Page.add_downloads(edit self, found: Archive, chosen: Plan) {
  why = reasons(chosen)
  for (title, is_kept) in [("Keep", true), ("Redundant", false)] {
    files = chosen.files_where(kept: is_kept)
    bytes = files.sum(file => found.downloads[file].stat.size)
    @line("{title}: {count(files.size, "file")}, {count(bytes, "byte")}")
    for file in files {
      name = found.downloads[file].name
      @line(if is_kept { "  {name}: {why[file].join(", ")}" } else { "  {name}" })
    }
  }
}

fn Page.add_companions(edit self, companions: [io.Entry]) {
  bytes = companions.sum(file => i128(file.stat.size))
  @line("Companions: {count(companions.size, "file")}, {count(bytes, "byte")}")
  for file in companions { @line("  {file.name}") }
}

fn Page.add_left_alone(edit self, found: Archive, companions: [io.Entry]) {
  leaving = Set.of(companions.map(file => file.name))
  unindexed = found.unindexed.filter(file => not leaving.has(file.name))
  total = found.problems.size + unindexed.size
  if total > 0 { @line("Left alone: {count(total, "file")}") }
  for problem in found.problems { @line("  {problem.name}: {problem.reason}") }
  for file in unindexed { @line("  {file.name}: it has no index") }
}

fn between(from: Moment, to: Moment) -> Text { "between {time.format(from)} and {time.format(to)}" }

fn at_least(may_be_more: Bool) -> Str {
  if may_be_more { "at least " } else { "" }
}

fn gap_line(gap: Gap) -> Text {
  times = between(gap.after, gap.before)
  if gap.frames == 0 { return "possible gap: whole laps, {times}" }
  missing = "{at_least(gap.may_hide_laps)}{count(gap.frames, "frame")}"
  "gap: {missing}, counter {gap.first} to {gap.last}, {times}"
}

fn Page.add_runs(edit self, survey: Survey) {
  for at, run in runs.find(survey.satellite, survey.frames) {
    wraps = "{at_least(run.gaps.any(gap => gap.may_hide_laps))}{count(run.wraps, "wrap")}"
    counters = "counter {run.first.counter} to {run.last.counter} with {wraps}"
    times = "from {time.format(run.first.time)} to {time.format(run.last.time)}"
    @line("  run {at + 1}: {count(run.frames, "frame")}, {counters}, {times}")
    for gap in run.gaps { @line("    {gap_line(gap)}") }
  }
}

fn names(files: [Size], found: Archive) -> Text {
  files.map(file => found.downloads[file].name).join(", ")
}

table wording(kind: Disagreement) -> Str {
  :bytes => "different bytes"
  :times => "times too far apart"
}

fn Page.add_doubts(edit self, found: Archive, survey: Survey) {
  for dispute in disputes_in(survey) {
    what = "{wording(dispute.kind)} for {count(dispute.frames, "frame")}"
    first = "first for counter {dispute.first.counter} at {time.format(dispute.first.time)}"
    @line("  disagreement: {what}, {first}, in {names(dispute.files, found)}")
  }

  for period in survey.unclear {
    @line("  unclear restart: {between(period.from, period.to)}, in {names(period.files, found)}")
  }
}

pub fn preview(found: Archive, chosen: Plan, companions: Companions) -> Text {
  var page = Page {}
  page.add_downloads(found, chosen)
  if companions.are_wanted { page.add_companions(companions.files) }
  page.add_left_alone(found, companions.files)
  for survey in chosen.surveys {
    page.line("")
    page.line("{survey.satellite.name}: {count(survey.frames.size, "distinct good frame")}")
    page.add_runs(survey)
    page.add_doubts(found, survey)
  }

  page.text
}
