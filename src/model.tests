// Compares the real server with a plain model of README.md's protocol. Each company has a model of
// its own, which knows nothing of the other's. So a reply that depends on another company's data
// fails this test, even if it's only a count, an order or a refusal.
import codec
import server/scenarios { close, power_loss, start }
import ./setup { with_server }
import ./wire { download_of, keep, list_of, log_in, name_of, need, offer, send, send_piece }

with scenarios

// There are few of each, so that the two companies often use the same ones.
type Company = acme | rival
type Box = ann | bo
type Word = tea | jam
type Number = Int where 1 <= it <= 3

// A word as it is, or as a line of base64 with a right or a wrong recipe.
type Form = plain | encoded | spoiled
data Scrap { word: Word, form: Form }
type Scraps = List<Scrap> where it.size <= 3

type Step =
  | piece(Scrap)
  | offer(Box, Number, Scraps)
  | push(Box, Scraps)  // Offers the next message, and sends what's asked for.
  | end(Box, Number)
  | keep(Box, series: Number, first: Number, outline: Number)
  // Offers the first message of the next series, and sends what's asked for.
  | restart(Box, Scraps)
  | finish(Box)  // Ends the newest version.
  | rename(from: Box, to: Box)
  | lose_power

type Steps = List<(Company, Step)> where it.size <= 14

fn Scrap.written(self) -> Text {
  if @form is :plain { @word.name } else { "{codec.base64(@word.name)}\n" }
}

fn Scrap.line(self, is_literal: Bool) -> Text {
  literal = "{@written().size} {name_of(@written())}"
  if is_literal or @form is :plain { return "{literal}\n" }
  "{literal} base64 {name_of(@word.name)} 1,4,0,{if @form is :spoiled { "0d" } else { "0a" }}\n"
}

fn message_of(scraps: [Scrap]) -> Text { scraps.map(scrap => scrap.written()).join("") }

fn outline_of(scraps: [Scrap], literal: Set<Text> = Set()) -> Text {
  lines = scraps.map(scrap => scrap.line(literal.has(scrap.written())))
  "{name_of(message_of(scraps))}\n{lines.join("")}"
}

// Each version has its own copy of its messages, as the numbers of their outlines.
data Version { series: Int, outlines: List<Int>, is_whole: Bool }

type Model {
  room: Int,
  pieces: Set<Text> = Set(),
  held: Map<Box, List<Text>> = Map(),
  versions: Map<Box, List<Version>> = Map(),
}

fn Model.newest(self, box: Box) -> Version {
  @versions.get(box)?.last() else Version { series: 0, outlines: [], is_whole: true }
}

fn Model.series(self, box: Box, series: Int) -> List<Int> {
  @versions.get(box)?.last_where(version => version.series == series)?.outlines else []
}

fn Model.text(self, box: Box, outline: Int) -> Text { @held[box][outline - 1] }

// Says why a message that isn't there can't be added.
fn Model.refusal(self, box: Box, series: Int, number: Int) -> Text? {
  newest = @newest(box).series
  if series < newest { return "ERR conflict\n" }
  if series > newest + 1 or number != @series(box, series).size + 1 { return "ERR gap\n" }
  none
}

// Adds a message to the series, or with none ends it. Returns false if there's no room.
fn Model.write(edit self, box: Box, series: Int, outline: Int?, cost: Int) -> Bool {
  newest = @newest(box)
  is_new = newest.is_whole or newest.series != series
  is_free = not is_new or (newest.series == 0 and outline is not none)
  if not @charge(cost + if is_free { 0 } else { 512 }) { return false }
  var outlines = @series(box, series)
  if outline is some(number) { outlines.push(number) }
  edit versions = @versions.get_or_insert(box, [])
  if not is_new { _ = versions.pop() }
  versions.push(Version { series, outlines, is_whole: outline is none })
  true
}

fn Model.charge(edit self, cost: Int) -> Bool {
  if cost > @room { return false }
  @room -= cost
  true
}

fn Model.piece(edit self, content: Str) -> Text {
  if not @pieces.has(content) and not @charge(content.size + 512) { return "ERR quota\n" }
  @pieces.add(content)
  "STORED\n"
}

fn Model.needs(self, scraps: [Scrap]) -> List<Text> {
  var missing = List<Text>(), literal = List<Text>()
  for scrap in scraps {
    if @pieces.has(scrap.written()) { continue }
    if not @pieces.has(scrap.word.name) { missing.push_unique(scrap.word.name) }
    if scrap.form is :spoiled { literal.push_unique(scrap.written()) }
  }

  if missing.is_empty() { literal } else { missing }
}

fn Model.offer(edit self, box: Box, number: Int, scraps: [Scrap], series: Int = 1) -> Text {
  if @series(box, series).get(number - 1) is some(saved) {
    return if @text(box, saved) == message_of(scraps) { "CONFIRMED\n" } else { "ERR conflict\n" }
  }

  if @refusal(box, series, number) is some(reply) { return reply }
  needed = @needs(scraps)
  if not needed.is_empty() { return need(needed.map(content => content[..])) }
  outline = (@held.get(box)?.size else 0) + 1
  if not @write(box, series, outline, outline_of(scraps, @pieces).size + 512) {
    return "ERR quota\n"
  }

  @held.get_or_insert(box, []).push(message_of(scraps))
  "CONFIRMED\n"
}

fn Model.keep(edit self, box: Box, series: Int, number: Int, outline: Int) -> Text {
  if outline > (@held.get(box)?.size else 0) { return "ERR missing\n" }
  if @series(box, series).get(number - 1) is some(saved) {
    return if saved == outline { "OK\n" } else { "ERR conflict\n" }
  }

  if @refusal(box, series, number) is some(reply) { return reply }
  if @write(box, series, outline, 100) { "OK\n" } else { "ERR quota\n" }
}

fn Model.end(edit self, box: Box, count: Int, series: Int = 1) -> Text {
  if @refusal(box, series, count + 1) is not none { return "ERR conflict\n" }
  if @newest(box).series == series and @newest(box).is_whole { return "OK\n" }
  if @write(box, series, none, 0) { "OK\n" } else { "ERR quota\n" }
}

fn Model.rename(edit self, from: Box, to: Box) -> Text {
  if not @versions.has(from) { return "ERR missing\n" }
  if @versions.has(to) { return "ERR taken\n" }
  if not @charge(1_000) { return "ERR quota\n" }
  if @versions.swap_remove(from) is some(versions) { @versions[to] = versions }
  if @held.swap_remove(from) is some(held) { @held[to] = held }
  "OK\n"
}

fn send_needs(company: Str, scraps: [Scrap], edit model: Model) {
  for _ in 0..2 {
    for content in model.needs(scraps) {
      expect send_piece(company, content) == model.piece(content)
    }
  }
}

fn take_step(company: Str, step: Step, edit model: Model) {
  match step {
    :piece(scrap) => expect send_piece(company, scrap.written()) == model.piece(scrap.written())
    :offer(box, number, scraps) => expect offer(company, number, outline_of(scraps), box.name)
      == model.offer(box, number, scraps)
    :push(box, scraps) => {
      send_needs(company, scraps, edit model)
      next = model.series(box, 1).size + 1
      expect offer(company, next, outline_of(scraps), box.name) == model.offer(box, next, scraps)
    }
    :end(box, number) =>
      expect send(company, "END {box.name} {number - 1}\n") == model.end(box, number - 1)
    :keep(box, series, first, outline) => expect keep(
      company,
      series,
      first,
      [u64(outline)],
      box.name,
    ) == model.keep(box, series, first, outline)
    :restart(box, scraps) => {
      send_needs(company, scraps, edit model)
      (series, outline) = (model.newest(box).series + 1, outline_of(scraps))
      expect send(company, "OFFER {box.name} 1 {outline.size} {series} 0\n{outline}")
        == model.offer(box, 1, scraps, series)
    }
    :finish(box) => {
      (series, count) = (max(model.newest(box).series, 1), model.newest(box).outlines.size)
      expect send(company, "END {box.name} {count} {series}\n") == model.end(box, count, series)
    }
    :rename(from, to) =>
      expect send(company, "RENAME {from.name} {to.name}\n") == model.rename(from, to)
    :lose_power => {
      power_loss()
      start([])
      for each_company in Company.all {
        close(each_company.name)
        log_in(each_company.name, each_company.name)
      }
    }
  }
}

fn status_of(version: Version) -> Text {
  "{if version.is_whole { "WHOLE" } else { "PARTIAL" }} {version.outlines.size}"
}

// Asks all that can be asked about the mailbox, and about one version and message too many.
fn check_mailbox(company: Str, box: Box, model: Model) {
  var requests = "STATUS {box.name}\nHELD {box.name}\nVERSIONS {box.name}\n"
  var expected = "ERR missing\n".repeat(3)
  versions = model.versions.get(box) else []
  if versions.last() is some(newest) {
    expected = if newest.series == 1 { "{status_of(newest)}\n" } else { "ERR old_client\n" }
    held = model.held.get(box) else []
    expected.add(list_of(held.map(message => message[..])) + "VERSIONS {versions.size}\n")
    for i, version in versions {
      size = version.outlines.sum(outline => model.text(box, outline).size)
      expected.add("{i + 1} {status_of(version)} {size} {version.series}\n")
    }
  }

  for number in 1..=versions.size + 1 { requests.add("LIST {box.name} {number}\n") }

  for version in versions {
    messages = version.outlines.map(outline => model.text(box, outline))
    expected.add(list_of(messages.map(message => message[..])))
  }

  expected.add("ERR missing\n")
  for series in 1..=model.newest(box).series + 1 {
    outlines = model.series(box, series)
    ending = if series == 1 { "\n" } else { " {series}\n" }
    for number in 1..=outlines.size + 1 { requests.add("GET {box.name} {number}{ending}") }

    for outline in outlines { expected.add(download_of(model.text(box, outline))) }

    expected.add("ERR missing\n")
  }

  expect send(company, requests) == expected
}

test "each company gets the replies that it would get alone" (steps: Steps, is_tight: Bool) {
  set_time_limit(120s)
  quota: Size = if is_tight { 1_800 } else { 1 << 40 }
  with_server(quota, () => {
    var models = Company.all.map(_ => Model { room: quota })
    for company in Company.all { log_in(company.name, company.name) }

    for (actor, step) in steps {
      take_step(actor.name, step, edit models[Int(actor)])
      for company in Company.all {
        for box in Box.all { check_mailbox(company.name, box, models[Int(company)]) }
      }
    }
  })
}
