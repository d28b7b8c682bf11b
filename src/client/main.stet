// The server's command-line client.
import cli
import error
import io
import settings
import system
import server/listener
import /share/limits { MailboxName }
import ./push_session
import ./pushing
import ./session { Session, Version }

// Moves mailboxes to and from a server. TOKEN holds your company's token.
data Options {
  server: settings.Peer,  // the server's HOST:PORT
  action: Action,
}

type Action =
  | push(mailbox: MailboxName, file: cli.File, Push)  // send an mbox file, or catch up with it
  | pull(mailbox: MailboxName, Pull)  // restore a mailbox to a file
  | versions(mailbox: MailboxName)  // list each version, with its messages and its bytes
  | rename(old: MailboxName, new: MailboxName)  // give a mailbox a name that no other has

data Push {
  replace: Bool,  // push even if the file has none of the mailbox's messages
}

data Pull {
  out: cli.File,     // the file to write
  version: Number?,  // restore this version, and not the newest
  message: Number?,  // restore just this message, counting from 1
  partial: Bool,     // restore what there is of a version whose push didn't finish
}

type Number = Int where it >= 1

Options is cli.Cli { action as "COMMAND" }

// The exit code is 2 for a bad option, and 1 for any other failure.
fn main() {
  system.private_file_modes()  // so that this machine's other users can't read the mail
  options = cli.read<Options>("client")
  token = settings.secret("TOKEN") else fail cli.invalid("client", "TOKEN isn't set")
  run(options, token) catch listener.EndReason(_) {
    fail error.other("the connection was lost, so run this again to carry on")
  }
}

fn run(options: Options, token: settings.Secret) {
  match options.action {
    :push(mailbox, file, how) => {
      var server = push_session.open(options.server, token, mailbox)
      pushing.push(edit server, file.path(), how.replace)
    }
    :pull(mailbox, wanted) => pull(session.open(options.server, token), mailbox, wanted)
    :versions(mailbox) => list_versions(session.open(options.server, token), mailbox)
    :rename(from, to) => rename(session.open(options.server, token), from, to)
  }
}

// The file is replaced only once every message has arrived intact.
fn pull(take server: Session, mailbox: MailboxName, wanted: Pull) {
  version = version_to_pull(server.versions(mailbox), wanted)

  (first, last) = if wanted.message is some(number) { (number, number) } else { (1, version.count) }
  io.save_with(wanted.out.path(), write => {
    server.pull(mailbox, version, first, last, bytes => write(bytes))
  })

  Console.print("{(last - first + 1).with_noun("message", "messages")} restored")
}

fn version_to_pull(versions: [Version], wanted: Pull) -> Version {
  newest = versions.last() else panic("a mailbox has at least one version")
  number = wanted.version else newest.number
  version = versions.first_where(each => each.number == number)
    else fail error.other("that mailbox has no version {number}")
  if version.is_whole or wanted.partial or wanted.message is not none { return version }

  advice: LogLine = if number == newest.number {
    "that mailbox's push didn't finish, so push it again or pass --partial"
  } else {
    "that version's push didn't finish, so pass --partial"
  }

  whole = versions.last_where(each => each.is_whole) else fail error.other(advice)
  fail error.other("{advice} (the newest whole one is version {whole.number})")
}

fn list_versions(take server: Session, mailbox: MailboxName) {
  versions = server.versions(mailbox)

  // The versions with no size are all of the first series, so the last has the others' messages.
  unmeasured = match versions.last_where(version => version.size is none) {
    some(last) => server.messages(mailbox, last)
    none => []
  }

  for version in versions {
    size = version.size else unmeasured[..version.count].sum(message => message.size)
    state = if version.is_whole { "whole" } else { "partial" }
    Console.print("{version.number} {state} {version.count} {size}")
  }
}

fn rename(take server: Session, from: MailboxName, to: MailboxName) {
  server.rename(from, to)
  Console.print("renamed {from} to {to}")
}
