// Compares the commands with a model, which is written from the spec's words.
//
// The model counts times in microseconds from the start of January 2026, and potentials in
// microvolts. It shares no rules, parsing or printing with the program, and must stay that way.
import server/scenarios { CommandResult, run_command, write_file }
import ../main { with_tool }
import ./commands { news_in, output_of, refusal }
import ./samples {
  checks_header, corrections_header, date_text, list_header, readings_header, withdrawn_header,
}
import ./stores { journal_records }

// ---- The model's rules ----

// The sites are in the order of a listing. Those of one family differ only in their capitals.
table Site | spelling: Str | family: Int {
  upper    | "RE"          | 1
  mixed    | "Re"          | 1
  a        | "a"           | 2
  b        | "b"           | 3
  lower    | "re"          | 1
}

data Row { site: Site, at: Int, microvolts: Int }
data Visit { site: Site, at: Int, offset: Int? }
type Item = row(Row) | visit(Visit)
data Taken { item: Item, reason: Text, is_reinstated: Bool = false }

// The rows and visits are those that stand.
type Model { rows: List<Row> = [], visits: List<Visit> = [], taken: List<Taken> = [] }

fn Item.site(self) -> Site {
  match self {
    :row(row) => row.site
    :visit(visit) => visit.site
  }
}

fn Model.is_withdrawn(self, item: Item) -> Bool {
  @taken.any(taken => taken.item == item and not taken.is_reinstated)
}

fn Model.mark_reinstated(edit self, item: Item) {
  for edit taken in @taken {
    if taken.item == item { taken.is_reinstated = true }
  }
}

fn Model.knows(self, site: Site) -> Bool {
  @rows.any(row => row.site == site) or @visits.any(visit => visit.site == site)
}

fn Model.has_held(self, site: Site) -> Bool {
  @knows(site) or @taken.any(taken => taken.item.site() == site)
}

// Returns the site that's meant by a typed one, or none if that could be several of the stored
// ones.
fn find_site(typed: Site, is_stored: fn(Site) -> Bool) -> Site? {
  match Site.all.filter(site => site.family == typed.family and is_stored(site))[..] {
    [] => typed
    [only] => only
    else => if is_stored(typed) { typed } else { none }
  }
}

// Returns how many of the rows were new, or none if they're refused.
fn Model.add_rows(edit self, rows: List<Row>, reinstates: Bool) -> Int? {
  wanted = rows.filter(row => reinstates or not @is_withdrawn(:row(row)))
  if has_two_values(rows) or has_two_values(@rows + wanted) { return none }
  before = @rows.size
  for row in wanted {
    _ = @rows.push_unique(row)
    @mark_reinstated(:row(row))
  }

  @rows.size - before
}

fn has_two_values(rows: [Row]) -> Bool {
  rows.any(x => rows.any(y => x.site == y.site and x.at == y.at and x != y))
}

// Returns 1 if the visit was new, 0 if it wasn't, and none if it's refused.
fn Model.add_visit(edit self, visit: Visit, reinstates: Bool) -> Int? {
  if @is_withdrawn(:visit(visit)) and not reinstates { return none }
  if @visits.has(visit) { return 0 }
  if @visits.any(other => other.site == visit.site and other.at == visit.at) { return none }
  @visits.push(visit)
  @mark_reinstated(:visit(visit))
  1
}

// The first failure after the row, unless the row is from before the last pass before that failure.
fn Model.failure_for(self, row: Row) -> Visit? {
  own = @visits.filter(visit => visit.site == row.site)
  failures = own.filter(visit => visit.offset is not none and visit.at > row.at)
  failure = try failures.min_by(visit => visit.at)
  passes = own.filter(visit => visit.offset is none and visit.at < failure.at)
  if passes.any(pass => row.at < pass.at) { none } else { failure }
}

fn Model.touched_by(self, visit: Visit) -> List<Row> {
  @rows.filter(row => @failure_for(row) == visit).sorted_by(row => row.at)
}

// Withdraws the rows and visits that the test picks out. Returns how many stood, or none if there
// never were any.
fn Model.withdraw(edit self, reason: Str, is_there: fn(Item) -> Bool) -> Int? {
  rows = @rows.sorted_by(row => row.at).map(row => Item.row(row))
  items = (rows + @visits.map(visit => Item.visit(visit))).filter(is_there)
  for item in items { @taken.push(Taken { item, reason }) }
  @rows.retain(row => not items.has(:row(row)))
  @visits.retain(visit => not items.has(:visit(visit)))
  if @taken.any(taken => is_there(taken.item)) { items.size } else { none }
}

// ---- What it prints ----

const micros_per_day = 86_400_000_000

table Zone | suffix: Str | minutes: Int {
  utc      | "Z"         | 0
  west     | "-06:00"    | -360
  east     | "+13:45"    | 825
}

fn time_text(at: Int, zone: Zone = :utc) -> Text {
  local = at + zone.minutes * 60_000_000
  (seconds, micros) = (local % micros_per_day / 1_000_000, local % 1_000_000)
  clock = [seconds / 3600, seconds / 60 % 60, seconds % 60].map(part => part.zero_pad(2)).join(":")
  fraction = ".{micros.zero_pad(6)}".trim_suffix("000").trim_suffix(".000")
  "{date_text(local / micros_per_day)}T{clock}{fraction}{zone.suffix}"
}

fn mv_text(microvolts: Int) -> Text {
  sign = if microvolts < 0 { "-" } else { "" }
  "{sign}{microvolts.abs() / 1000}.{(microvolts.abs() % 1000).zero_pad(3)}"
}

fn counted(count: Int, noun: Str) -> Text { "{count} {noun}{if count == 1 { "" } else { "s" }}" }

fn Model.table_of(self, rows: [Row]) -> Text {
  var lines = Text(list_header)
  for row in rows.sorted_by(each_row => (Int(each_row.site), each_row.at)) {
    lines.add("{row.site.spelling},{time_text(row.at)},{mv_text(row.microvolts)},")
    if @failure_for(row) is some(failure) and failure.offset is some(offset) {
      lines.add("{mv_text(offset)},{mv_text(row.microvolts + offset)},{time_text(failure.at)}\n")
    } else {
      lines.add(",{mv_text(row.microvolts)},\n")
    }
  }

  lines
}

fn Model.summary_of(self, visits: [Visit]) -> Text {
  var lines = Text(corrections_header)
  for visit in visits.sorted_by(each_visit => (Int(each_visit.site), each_visit.at)) {
    offset = visit.offset else continue
    times = @touched_by(visit).map(row => time_text(row.at))
    lines.add("{visit.site.spelling},{time_text(visit.at)},{mv_text(offset)},{times.size},")
    lines.add("{times.first() else ""},{times.last() else ""}\n")
  }

  lines
}

fn checks_table_of(visits: [Visit]) -> Text {
  var lines = Text(checks_header)
  for visit in visits.sorted_by(each_visit => (Int(each_visit.site), each_visit.at)) {
    outcome = if visit.offset is some(offset) { "failed,{mv_text(offset)}" } else { "passed," }
    lines.add("{visit.site.spelling},{time_text(visit.at)},{outcome}\n")
  }

  lines
}

fn withdrawn_table_of(all: [Taken]) -> Text {
  var lines = Text(withdrawn_header)
  for taken in all {
    cells = match taken.item {
      :row(row) => "{time_text(row.at)},reading,{mv_text(row.microvolts)},"
      :visit(Visit { at, offset: none, .. }) => "{time_text(at)},passed,,"
      :visit(Visit { at, offset: some(offset), .. }) => "{time_text(at)},failed,,{mv_text(offset)}"
    }

    status = if taken.is_reinstated { "reinstated" } else { "withdrawn" }
    lines.add("{taken.item.site().spelling},{cells},{status},{taken.reason}\n")
  }

  lines
}

// ---- Generated steps ----

// Steps pick their times, values and sites from a palette. With so few of each, they often collide.
data Palette { times: List<Int>, values: List<Int>, sites: List<Site> = [:a, :b, :a, :b] }
type SiteIndex = Int where 0 <= it < 4
type TimeIndex = Int where 0 <= it < 6
type ValueIndex = Int where 0 <= it < 5
data RowPick { site: SiteIndex, time: TimeIndex, zone: Zone, value: ValueIndex }
data VisitPick { site: SiteIndex, time: TimeIndex, zone: Zone, offset: ValueIndex? }
type RowPicks = List<RowPick> where it.size <= 4
type Step = load(RowPicks) | visit(VisitPick)
type Steps = List<Step> where it.size <= 12

// What the crew does after those steps. So that it often meets what's there, it picks by position
// from what the store has held, or from the steps.
type Fix =
  | withdraw_rows(site: SiteIndex, first: TimeIndex, last: TimeIndex, zone: Zone)
  | withdraw_visit(site: SiteIndex, time: TimeIndex, zone: Zone)
  | withdraw_held(position: u8)
  | repeat(position: u8, reinstates: Bool)
  | step(step: Step, reinstates: Bool)

type Fixes = List<Fix> where it.size <= 12

type Day = Int where 1 <= it <= 6
data Query { site: SiteIndex, first: Day, last: Day }

// A time at midnight UTC, a microsecond from it, or anywhere in the day.
type Nudge = Int where -1 <= it <= 1
type MicroOfDay = Int where 0 <= it < micros_per_day
type Instant = near_midnight(Day, Nudge) | during(Day, MicroOfDay)
type Microvolts = Int where -1_000_000_000_000_000_000 < it < 1_000_000_000_000_000_000

fn Instant.micros(self) -> Int {
  match self {
    :near_midnight(day, nudge) => day * micros_per_day + nudge
    :during(day, micros) => day * micros_per_day + micros
  }
}

// ---- Making a change in both ----

// Runs a command that should add or withdraw this much, or else be refused. The journal has to gain
// one record if something changes, and otherwise none.
fn run_change(command: Str, added: Int?, new_sites: [Site] = []) -> CommandResult {
  before = journal_records()
  outcome = run_command("store {command}")
  expect outcome.exit_code == if added is none { 1 } else { 0 }
  expect news_in(outcome)
    == new_sites.map(site => "electrodes: {site.spelling} is new to the store")
  after = journal_records()
  expect after.size == before.size + if (added else 0) > 0 { 1 } else { 0 }
  expect after[..before.size] == before
  outcome
}

fn expect_ambiguous(command: Str) {
  outcome = run_change(command, none)
  expect outcome.stdout == "" and outcome.stderr.contains("which are separate electrodes")
}

fn expect_withdrawal(command: Str, count: Int?, confirmation: Str) {
  expect run_change(command, count).stdout == match count {
    none => ""
    some(0) => "already withdrawn\n"
    some(_) => "{confirmation}\n"
  }
}

fn ending_for(reinstates: Bool) -> Str {
  if reinstates { " --reinstate" } else { "" }
}

fn Model.run_import(edit self, picks: RowPicks, palette: Palette, reinstates: Bool) {
  var rows = List<Row>(), file = Text(readings_header)
  for pick in picks {
    (at, microvolts) = (palette.times[pick.time], palette.values[pick.value])
    site = palette.sites[pick.site]
    rows.push(Row { site, at, microvolts })
    typed = mv_text(microvolts).trim_suffix(".000")
    file.add("{site.spelling},{time_text(at, pick.zone)},{typed}\n")
  }

  write_file("rows.csv", file)
  unknown = Site.all.filter(site => not @knows(site))
  held_back = rows.count(row => not reinstates and @is_withdrawn(:row(row)))
  added = @add_rows(rows, reinstates)
  new_sites = unknown.filter(site => @knows(site))
  outcome = run_change("import rows.csv{ending_for(reinstates)}", added, new_sites)
  expect outcome.stderr.contains("--reinstate") == (added is not none and held_back > 0)
  if added is not none and held_back > 0 {
    expect outcome.stderr.contains("skipped {counted(held_back, "row")} that")
  }

  expect outcome.stdout == match added {
    none => ""
    some(new) =>
      "imported {counted(new, "reading")}, and skipped {counted(rows.size - new, "repeat")}\n"
  }
}

fn Model.run_check(edit self, pick: VisitPick, palette: Palette, reinstates: Bool) {
  (named, at) = (palette.sites[pick.site], palette.times[pick.time])
  offset = pick.offset.map(index => palette.values[index])
  typed = if offset is some(mv) { "failed {mv_text(mv).trim_suffix(".000")}" } else { "passed" }
  command = "check {named.spelling} {time_text(at, pick.zone)} {typed}{ending_for(reinstates)}"
  site = find_site(named, stored => @has_held(stored)) else return expect_ambiguous(command)

  visit = Visit { site, at, offset }
  is_new = not @visits.has(visit) and not @is_withdrawn(:visit(visit))
  with_rows = @rows.map(row => row.site).filter(other => other.family == site.family)
  if is_new and not with_rows.is_empty() and not with_rows.has(site) {
    refused = run_change(command, none)
    expect refused.stdout == ""
    for one in with_rows + [site] { expect refused.stderr.contains(" {one.spelling} ") }
    return
  }

  is_held_back = not reinstates and @is_withdrawn(:visit(visit))
  added = @add_visit(visit, reinstates)
  var told = "passed"
  if offset is some(mv) {
    corrected = counted(@touched_by(visit).size, "reading")
    told = "failed with an offset of {mv_text(mv)} mV, which corrects {corrected}"
  }

  outcome = run_change(command, added)
  expect outcome.stderr.contains("has no readings")
    == (added is not none and not @rows.any(row => row.site == site))
  expect outcome.stderr.contains("--reinstate") == is_held_back
  expect outcome.stdout == match added {
    none => ""
    some(0) => "already recorded: at {time_text(at)}, {visit.site.spelling} {told}\n"
    some(_) => "recorded: at {time_text(at)}, {visit.site.spelling} {told}\n"
  }
}

fn Model.run_step(edit self, step: Step, palette: Palette, reinstates: Bool) {
  match step {
    :load(picks) => @run_import(picks, palette, reinstates)
    :visit(pick) => @run_check(pick, palette, reinstates)
  }
}

fn Model.run_withdraw_rows(edit self, named: Site, first: Int, last: Int, zone: Zone, reason: Str) {
  command = "withdraw-readings {named.spelling} {time_text(first, zone)} {time_text(last)} {reason}"
  site = find_site(named, stored => @has_held(stored)) else return expect_ambiguous(command)
  count =
    @withdraw(reason, item => item is :row(row) and row.site == site and first <= row.at <= last)
  expect_withdrawal(
    command,
    count,
    "withdrew {counted(count else 0, "reading")} of {site.spelling}",
  )
}

fn Model.run_withdraw_visit(edit self, named: Site, at: Int, zone: Zone, reason: Str) {
  command = "withdraw-check {named.spelling} {time_text(at, zone)} {reason}"
  site = find_site(named, stored => @has_held(stored)) else return expect_ambiguous(command)
  before = @table_of(@rows)
  count = @withdraw(reason, item => item is :visit(visit) and visit.site == site and visit.at == at)
  changed = @table_of(@rows).lines().count(line => not before.lines().has(line))
  expect_withdrawal(
    command,
    count,
    "withdrew the check of {site.spelling} at {time_text(at)}, which changes {counted(changed, "reading")}",
  )
}

fn Model.run_fix(edit self, fix: Fix, steps: Steps, palette: Palette, reason: Str) {
  match fix {
    :withdraw_rows(site, one, other, zone) => {
      (first, last) = (palette.times[one], palette.times[other])
      @run_withdraw_rows(palette.sites[site], min(first, last), max(first, last), zone, reason)
    }
    :withdraw_visit(site, time, zone) =>
      @run_withdraw_visit(palette.sites[site], palette.times[time], zone, reason)
    :withdraw_held(position) => {
      held = @visits.map(visit => Item.visit(visit))
        + @rows.map(row => Item.row(row))
        + @taken.map(taken => taken.item)
      if held.is_empty() { return }
      match held[Int(position) % held.size] {
        :row(row) => @run_withdraw_rows(row.site, row.at, row.at, :utc, reason)
        :visit(visit) => @run_withdraw_visit(visit.site, visit.at, :utc, reason)
      }
    }
    :repeat(position, reinstates) => if not steps.is_empty() {
      @run_step(steps[Int(position) % steps.size], palette, reinstates)
    }
    :step(step, reinstates) => @run_step(step, palette, reinstates)
  }
}

// ---- Comparing their reports ----

fn Model.compare_withdrawn(self, named: Site) {
  if @rows.is_empty() and @visits.is_empty() and @taken.is_empty() {
    expect run_command("store withdrawn") == refusal("nothing has been stored in that folder")
    return
  }

  expect output_of("withdrawn") == withdrawn_table_of(@taken)
  command = "withdrawn --electrode {named.spelling}"
  site = find_site(named, stored => @has_held(stored)) else return expect_ambiguous(command)
  own = @taken.filter(taken => taken.item.site() == site)
  expect run_command("store {command}")
    == if @has_held(site) {
      CommandResult { stdout: withdrawn_table_of(own) }
    } else {
      refusal("the store has no electrode named {site.spelling}")
    }
}

fn Model.compare_reports(self, named: Site, query: Query) {
  if @rows.is_empty() and @visits.is_empty() {
    expect run_command("store list") == refusal("nothing has been stored in that folder")
    return
  }

  expect output_of("list") == @table_of(@rows)
  (low, high) = (min(query.first, query.last), max(query.first, query.last))
  (from, to) = ("--from {date_text(low)}", "--to {date_text(high)}")
  in_range = @rows.filter(row => low <= row.at / micros_per_day <= high)
  expect output_of("list {from} {to}") == @table_of(in_range)
  expect output_of("list {from}") == @table_of(@rows.filter(row => low <= row.at / micros_per_day))
  expect output_of("list {to}") == @table_of(@rows.filter(row => row.at / micros_per_day <= high))

  expect output_of("corrections") == @summary_of(@visits)
  expect output_of("checks") == checks_table_of(@visits)
  for visit in @visits.filter(each_visit => each_visit.offset is not none) {
    expect output_of("touched {visit.site.spelling} {time_text(visit.at, :west)}")
      == @table_of(@touched_by(visit))
  }

  only = "--electrode {named.spelling}"
  site = find_site(named, stored => @knows(stored)) else return expect_ambiguous("list {only}")
  own_visits = @visits.filter(visit => visit.site == site)
  if not @knows(site) {
    expect run_command("store list {only}")
      == refusal("the store has no electrode named {named.spelling}")
    return
  }

  expect output_of("list {only} {from} {to}") == @table_of(in_range.filter(row => row.site == site))
  expect output_of("corrections {only}") == @summary_of(own_visits)
  expect output_of("checks {only}") == checks_table_of(own_visits)
  for visit in own_visits.filter(each_visit => each_visit.offset is not none) {
    expect output_of("touched {named.spelling} {time_text(visit.at)}")
      == @table_of(@touched_by(visit))
  }
}

fn compare_with_model(palette: Palette, steps: Steps, query: Query, fixes: Fixes = []) {
  with_tool(() => {
    var model = Model {}
    for step in steps { model.run_step(step, palette, reinstates: false) }
    for number, fix in fixes { model.run_fix(fix, steps, palette, "slip{number}") }
    model.compare_reports(palette.sites[query.site], query)
    model.compare_withdrawn(palette.sites[query.site])
  })
}

// ---- The tests ----

test "the commands agree with a plain model" (steps: Steps, query: Query) with scenarios {
  noons = [1, 2, 3, 4, 5, 6].map(day => day * micros_per_day + micros_per_day / 2)
  compare_with_model(Palette { times: noons, values: [0, 1000, -1000, 2000, -2000] }, steps, query)
}

test "they agree for any times and values" (
  instants: [Instant; 6],
  values: [Microvolts; 5],
  steps: Steps,
  query: Query,
) with scenarios {
  times = instants.map(instant => instant.micros())
  compare_with_model(Palette { times, values: values.map(value => Int(value)) }, steps, query)
}

// With only two values, a replacement is often one that was withdrawn before.
test "they agree when things are withdrawn, replaced and reinstated" (
  instants: [Instant; 3],
  steps: Steps,
  fixes: Fixes,
  query: Query,
) with scenarios {
  times = [0, 1, 2, 0, 1, 2].map(index => instants[index].micros())
  compare_with_model(Palette { times, values: [0, 0, 0, -1500, -1500] }, steps, query, fixes)
}

test "they agree when one name is imported and typed in several ways" (
  steps: Steps,
  fixes: Fixes,
  query: Query,
) with scenarios {
  palette = Palette {
    times: [1, 2, 1, 2, 1, 2].map(day => day * micros_per_day),
    values: [0, 0, 0, 0, -1500],
    sites: [:upper, :lower, :mixed, :a],
  }

  compare_with_model(palette, steps, query, fixes)
}
