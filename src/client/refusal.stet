// What the client makes of an `ERR` reply.
import error

const try_later: LogLine = "the server can't do that now, so try again later"

// Each case is named after the word that follows `ERR`.
pub table Refusal | explanation: LogLine {
  denied          | "the server doesn't accept this token"
  conflict        | "another push changed that mailbox meanwhile, so run this again"
  missing         | "the server has no such mailbox or message"
  taken           | "that name is taken"
  renamed         | "a mailbox was renamed meanwhile, so check the name before you run this again"
  quota           | "your company has used up its quota"
  busy            | try_later
  down            | try_later
}

pub Refusal is Shown {
  fn text(self) -> LogLine { @explanation }
}

pub fn fail_if_refused(reply: Str) {
  word = reply.strip_prefix("ERR ") else return
  refusal = Refusal.from_name(word) else fail error.other("the server refused: {word}")
  fail refusal
}
