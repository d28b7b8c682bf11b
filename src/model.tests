// Compares the real server with a plain model of README.md's protocol. Each company has a model of
// its own, which knows nothing of the other's. So a reply that depends on another company's data
// fails this test, even if it's only a count, an order or a refusal.
import codec
import server/scenarios { close, power_loss, start }
import ./wire { download_of, log_in, name_of, need, offer, send, send_piece, with_server }

with scenarios

// There are few of each, so that the two companies often use the same ones.
type Company = acme | rival
type Box = ann | bo
type Word = tea | jam
type Number = Int where 1 <= it <= 3

// A word as it is, or as a line of base64 with a right or a wrong recipe.
type Form = plain | encoded | spoiled
data Scrap { word: Word, form: Form }
type Scraps = List<Scrap> where it.size <= 3

type Step =
  | piece(Scrap)
  | offer(Box, Number, Scraps)
  | push(Box, Scraps)  // Offers the next message, and sends what's asked for.
  | end(Box, Number)
  | lose_power

type Steps = List<(Company, Step)> where it.size <= 14

fn Scrap.written(self) -> Text {
  if @form is :plain { @word.name } else { "{codec.base64(@word.name)}\n" }
}

fn Scrap.line(self, is_literal: Bool) -> Text {
  literal = "{@written().size} {name_of(@written())}"
  if is_literal or @form is :plain { return "{literal}\n" }
  "{literal} base64 {name_of(@word.name)} 1,4,0,{if @form is :spoiled { "0d" } else { "0a" }}\n"
}

fn message_of(scraps: [Scrap]) -> Text { scraps.map(scrap => scrap.written()).join("") }

fn outline_of(scraps: [Scrap], literal: Set<Text> = Set()) -> Text {
  lines = scraps.map(scrap => scrap.line(literal.has(scrap.written())))
  "{name_of(message_of(scraps))}\n{lines.join("")}"
}

type Model {
  room: Int,
  pieces: Set<Text> = Set(),
  messages: Map<Box, List<Text>> = Map(),
  whole: Set<Box> = Set(),
}

fn Model.count(self, box: Box) -> Int { @messages.get(box)?.size else 0 }

fn Model.charge(edit self, size: Int) -> Bool {
  if size + 512 > @room { return false }
  @room -= size + 512
  true
}

fn Model.piece(edit self, content: Str) -> Text {
  if not @pieces.has(content) and not @charge(content.size) { return "ERR quota\n" }
  @pieces.add(content)
  "STORED\n"
}

fn Model.needs(self, scraps: [Scrap]) -> List<Text> {
  var missing = List<Text>(), literal = List<Text>()
  for scrap in scraps {
    if @pieces.has(scrap.written()) { continue }
    if not @pieces.has(scrap.word.name) { missing.push_unique(scrap.word.name) }
    if scrap.form is :spoiled { literal.push_unique(scrap.written()) }
  }

  if missing.is_empty() { literal } else { missing }
}

fn Model.offer(edit self, box: Box, number: Int, scraps: [Scrap]) -> Text {
  if @messages.get(box)?.get(number - 1) is some(saved) {
    return if saved == message_of(scraps) { "CONFIRMED\n" } else { "ERR conflict\n" }
  }

  if number != @count(box) + 1 { return "ERR gap\n" }
  needed = @needs(scraps)
  if not needed.is_empty() { return need(needed.map(content => content[..])) }
  new_version = if @whole.has(box) { 512 } else { 0 }
  if not @charge(outline_of(scraps, @pieces).size + new_version) { return "ERR quota\n" }
  @messages.get_or_insert(box, []).push(message_of(scraps))
  @whole.swap_remove(box)
  "CONFIRMED\n"
}

fn Model.end(edit self, box: Box, count: Int) -> Text {
  if count != @count(box) { return "ERR conflict\n" }
  if not @messages.has(box) and not @charge(0) { return "ERR quota\n" }
  _ = @messages.get_or_insert(box, [])
  @whole.add(box)
  "OK\n"
}

fn take_step(company: Str, step: Step, edit model: Model) {
  match step {
    :piece(scrap) => expect send_piece(company, scrap.written()) == model.piece(scrap.written())
    :offer(box, number, scraps) => expect offer(company, number, outline_of(scraps), box.name)
      == model.offer(box, number, scraps)
    :push(box, scraps) => {
      for _ in 0..2 {
        for content in model.needs(scraps) {
          expect send_piece(company, content) == model.piece(content)
        }
      }

      next = model.count(box) + 1
      expect offer(company, next, outline_of(scraps), box.name) == model.offer(box, next, scraps)
    }
    :end(box, number) =>
      expect send(company, "END {box.name} {number - 1}\n") == model.end(box, number - 1)
    :lose_power => {
      power_loss()
      start([])
      for each_company in Company.all {
        close(each_company.name)
        log_in(each_company.name, each_company.name)
      }
    }
  }
}

// Asks for the mailbox's status, each of its messages, and the one after those.
fn check_mailbox(company: Str, box: Box, model: Model) {
  var requests = "STATUS {box.name}\n", expected = "ERR missing\n"
  if model.messages.get(box) is some(messages) {
    expected = "{if model.whole.has(box) { "WHOLE" } else { "PARTIAL" }} {messages.size}\n"
    for message in messages { expected.add(download_of(message)) }
  }

  for number in 1..=model.count(box) + 1 { requests.add("GET {box.name} {number}\n") }

  expect send(company, requests) == "{expected}ERR missing\n"
}

test "each company gets the replies that it would get alone" (steps: Steps, is_tight: Bool) {
  set_time_limit(120s)
  quota: Size = if is_tight { 1_800 } else { 1 << 40 }
  with_server(quota, () => {
    var models = Company.all.map(_ => Model { room: quota })
    for company in Company.all { log_in(company.name, company.name) }

    for (actor, step) in steps {
      take_step(actor.name, step, edit models[Int(actor)])
      for company in Company.all {
        for box in Box.all { check_mailbox(company.name, box, models[Int(company)]) }
      }
    }
  })
}
