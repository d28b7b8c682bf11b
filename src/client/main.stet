// The server's command-line client.
import cli
import error
import io
import settings
import system
import server/listener
import /share/limits { MailboxName }
import ./mailbox_file
import ./session { Session }

// Moves mailboxes to and from a server. TOKEN holds your company's token.
data Options {
  server: settings.Peer,  // the server's HOST:PORT
  action: Action,
}

type Action =
  | push(mailbox: MailboxName, file: cli.File)  // send an mbox file, or carry on sending one
  | pull(mailbox: MailboxName, Pull)            // restore a mailbox to a file

data Pull {
  out: cli.File,     // the file to write
  message: Number?,  // restore just this message, counting from 1
  partial: Bool,     // restore what there is of a mailbox whose push didn't finish
}

type Number = Int where it >= 1

Options is cli.Cli { action as "COMMAND" }

// The exit code is 2 for a bad option, and 1 for any other failure.
fn main() {
  system.private_file_modes()  // so that this machine's other users can't read the mail
  options = cli.read<Options>("client")
  token = settings.secret("TOKEN") else fail cli.invalid("client", "TOKEN isn't set")
  run(options, token) catch listener.EndReason(_) {
    fail error.other("the connection was lost, so run this again to carry on")
  }
}

fn run(options: Options, token: settings.Secret) {
  var server = session.open(options.server, token)
  match options.action {
    :push(mailbox, file) => push(edit server, mailbox, file.path())
    :pull(mailbox, wanted) => pull(edit server, mailbox, wanted)
  }
}

fn push(edit server: Session, mailbox: MailboxName, path: Path) {
  var count = 0, size = 0
  mailbox_file.each_message(path, message => {
    server.push(mailbox, count + 1, message)
    count += 1
    size += message.size
  })

  server.end_mailbox(mailbox, count)
  messages = count.with_noun("message", "messages")
  sent = server.bytes_sent.with_commas()
  Console.print("{messages} confirmed: sent {sent} bytes for {size.with_commas()}")
}

// The file is replaced only once every message has arrived intact.
fn pull(edit server: Session, mailbox: MailboxName, wanted: Pull) {
  status = server.status(mailbox)
  if not status.is_whole and not wanted.partial and wanted.message is none {
    fail error.other("that mailbox's push didn't finish, so push it again or pass --partial")
  }

  (first, last) = if wanted.message is some(number) { (number, number) } else { (1, status.count) }
  io.save_with(wanted.out.path(), write => {
    for number in first..=last { server.pull(mailbox, number, bytes => write(bytes)) }
  })

  Console.print("{(last - first + 1).with_noun("message", "messages")} restored")
}
