// The server's command-line client.
import cli
import settings
import /share/limits { MailboxName }
import ./mailbox_file
import ./session { Session }

// Moves mailboxes to and from a server. TOKEN holds your company's token.
data Options {
  server: settings.Peer,  // the server's HOST:PORT
  action: Action,
}

type Action =
  | push(mailbox: MailboxName, file: cli.File)  // send an mbox file, or carry on sending one

Options is cli.Cli { action as "COMMAND" }

// The exit code is 2 for a bad option, and 1 for any other failure.
fn main() {
  options = cli.read<Options>("client")
  token = settings.secret("TOKEN") else fail cli.invalid("client", "TOKEN isn't set")
  var server = session.open(options.server, token)
  match options.action {
    :push(mailbox, file) => push(edit server, mailbox, file.path())
  }
}

fn push(edit server: Session, mailbox: MailboxName, path: Path) {
  var count = 0, size = 0
  mailbox_file.each_message(path, message => {
    server.push(mailbox, count + 1, message)
    count += 1
    size += message.size
  })

  server.end_mailbox(mailbox, count)
  Console.print(
    "{count.with_noun("message", "messages")} confirmed: sent {server.bytes_sent.with_commas()} bytes for {size.with_commas()}"
  )
}
