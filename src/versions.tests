// These tests push a mailbox's changes with the real client, and pull its versions back.
import tasks
import server/scenarios { host, kill, power_loss, start }
import /share/fingerprint
import /share/samples { base64_lines, in_mbox, mail_with, mailbox_of, noise }
import ./desk { bytes_sent, change_of, pull, push, run_client, versions }
import ./relay { cut_push, watch }
import ./setup { server_arguments, with_server }

with scenarios

test "each change makes a version, and they all outlast a crash" {
  with_server(() => {
    expect change_of(push("ann", mailbox_of("ABC"))) == "version 1: 3 added, 0 removed"
    expect change_of(push("ann", mailbox_of("ABC"))) == "version 1: unchanged"
    expect change_of(push("ann", mailbox_of("ACD"))) == "version 2: 1 added, 1 removed"
    returned = push("ann", mailbox_of("ACDB"))
    expect change_of(returned) == "version 3: 1 added, 0 removed" and bytes_sent(returned) <= 2_400
    expect change_of(push("ann", mailbox_of("BDCAA"))) == "version 4: 1 added, 0 removed"
    expect change_of(push("ann", mailbox_of("ABC"))) == "version 5: 0 added, 2 removed"

    kill()
    start([])
    expect versions("ann")
      == "1 whole 3 3000\n2 whole 3 3000\n3 whole 4 4000\n4 whole 5 5000\n5 whole 3 3000\n"
    for i, letters in ["ABC", "ACD", "ACDB", "BDCAA", "ABC"] {
      expect pull("ann", "--version {i + 1}") == mailbox_of(letters)
    }

    expect pull("ann") == mailbox_of("ABC")
      and pull("ann", "--version 2 --message 2") == mailbox_of("C")
    expect pull("ann", "--version 6") is none
  })
}

test "a file with none of the mailbox's messages needs --replace, and stores nothing without it" {
  with_server(() => {
    expect push("ann", mailbox_of("ABC")).exit_code == 0
    for file in [mailbox_of("E"), mailbox_of("")] {
      refused = push("ann", file)
      expect refused.exit_code == 1 and refused.stderr.contains("--replace")
    }

    expect versions("ann") == "1 whole 3 3000\n"
    expect bytes_sent(push("bo", mailbox_of("E"))) > 1_000

    expect change_of(push("ann", [], "--replace")) == "version 2: 0 added, 3 removed"
    expect versions("ann") == "1 whole 3 3000\n2 whole 0 0\n" and pull("ann") == mailbox_of("")
    expect change_of(push("ann", mailbox_of("EB"))) == "version 3: 2 added, 0 removed"
  })
}

test "each version is listed, and can be pulled by its number" {
  with_server(() => {
    (one, two) = (in_mbox("Subject: 1\n"), in_mbox("Subject: 2\n"))
    for file in [one, one + two] { expect push("ann", file).exit_code == 0 }

    expect run_client("versions ann").stdout == "1 whole 1 58\n2 whole 2 116\n"
    expect pull("ann", "--version 1") == one and pull("ann", "--version 2") == one + two
    expect pull("ann", "--message 2") == two and pull("ann", "--version 1 --message 2") is none
    expect run_client(each("versions bo", "pull ann --out out --version 3")).exit_code == 1
    expect run_client("pull ann --out out --version {each("0", "x")}").exit_code == 2
  })
}

test "a push that was cut off is carried on, or else overtaken" {
  with_server(() => {
    expect push("bo", mailbox_of("AB")).exit_code == 0
    last = fingerprint.to_hex(fingerprint.of(mailbox_of("D")))
    cut_push("bo", mailbox_of("ACD"), (_, request) => request.contains(last))
    expect versions("bo") == "1 whole 2 2000\n2 partial 2 2000\n"
    refused = run_client("pull bo --out out")
    expect refused.exit_code == 1 and refused.stderr.contains("version 1")
    expect pull("bo", "--partial") == mailbox_of("AC")

    if each(true, false) {
      expect change_of(push("bo", mailbox_of("ACD"))) == "version 2: 2 added, 1 removed"
    } else {
      expect change_of(push("bo", mailbox_of("AD"))) == "version 3: 1 added, 1 removed"
      expect pull("bo", "--version 2 --partial") == mailbox_of("AC")
      expect pull("bo", "--version 2 --message 2") == mailbox_of("C")
      expect run_client("pull bo --out out --version 2").stderr.contains("version 3")
    }
  })
}

test "a half-delivered message is stored cut short, and the next push mends it" {
  with_server(() => {
    half = mailbox_of("AB")[..1_500]
    expect change_of(push("h", half)) == "version 1: 2 added, 0 removed"
    expect change_of(push("h", mailbox_of("AB"))) == "version 2: 1 added, 1 removed"
    expect versions("h") == "1 whole 2 1500\n2 whole 2 2000\n"
    expect pull("h", "--version 1") == half
  })
}

test "a message that's marked as read doesn't send its attachment again" {
  set_time_limit(120s)
  with_server(() => {
    slides = mail_with(base64_lines(noise(3_000_000)))
    unread = mailbox_of("A") + in_mbox(slides)
    seen = mailbox_of("A") + in_mbox(concat(["Status: RO\r\n", slides]))
    expect push("cy", unread).exit_code == 0
    pushed = push("cy", seen)
    expect change_of(pushed) == "version 2: 1 added, 1 removed" and bytes_sent(pushed) < 20_000
    expect pull("cy", "--version 1") == unread and pull("cy") == seen
  })
}

test "held messages among new ones cost no round trip and few bytes, even with the longest name" {
  with_server(() => {
    (sparse, mixed) = ("s".repeat(255), "m".repeat(255))
    host("desk").write_file("old", mailbox_of("ABCDEFGHIJ"))
    for name in [sparse, mixed] { expect run_client("push {name} old").exit_code == 0 }

    host("desk").write_file("sparse", mailbox_of("Bklmnopqr"))
    host("desk").write_file("mixed", mailbox_of("BsCtDuEvFwGxHyIz"))
    (few, many) = (watch("push {sparse} sparse"), watch("push {mixed} mixed"))
    expect many.trips == few.trips and many.sent.size <= few.sent.size + 7 * 100
    expect pull(mixed) == mailbox_of("BsCtDuEvFwGxHyIz")
  })
}

// This makes the most requests, since it lists both the partial version and the last whole one.
test "a push with the longest name costs at most 2,000 bytes besides its held messages" {
  with_server(() => {
    name = "n".repeat(255)
    host("desk").write_file("old", mailbox_of("AB"))
    expect run_client("push {name} old").exit_code == 0
    cut_push(name, mailbox_of("BA"), (_, request) => request.starts_with("END"))

    host("desk").write_file("new", mailbox_of("A"))
    pushed = run_client("push {name} new")
    expect change_of(pushed) == "version 3: 0 added, 1 removed" and bytes_sent(pushed) <= 2_100
  })
}

test "no command takes a round trip for each message that the mailbox holds" {
  set_time_limit(120s)
  (name, count) = (each("ann", "n".repeat(255)), each(20, 600))
  with_server(() => {
    for (path, letters) in [("seed", "AB"), ("first", "AB".repeat(count / 2))] {
      host("desk").write_file(path, mailbox_of(letters))
      expect run_client("push {name} {path}").exit_code == 0
    }

    host("desk").write_file("next", mailbox_of("BA".repeat(count / 2)))
    commands = [
      "push {name} first",
      "push {name} next",
      "versions {name}",
      "pull {name} --out newest",
      "pull {name} --out earlier --version 2",
      "rename {name} bo",
    ]
    for command in commands {
      watched = watch(command)
      expect watched.ended.exit_code == 0 and watched.trips <= 10 + count / 100
    }

    for (pulled, pushed) in [("newest", "next"), ("earlier", "first")] {
      expect host("desk").read_file(pulled) == host("desk").read_file(pushed)
    }
  })
}

test "a pull over a link asks for just the messages that were wanted" {
  with_server(() => {
    for letters in ["AB", "ABCD"] { expect push("ed", mailbox_of(letters)).exit_code == 0 }

    for (options, letters) in [
      ("--version 1", "AB"),
      ("--message 3", "C"),
      ("--version 1 --message 3", ""),
    ] {
      pulled = watch("pull ed --out out {options}")
      expect pulled.sent.utf8_lossy().count("GET") == letters.size
      expect pulled.ended.exit_code == if letters == "" { 1 } else { 0 }
      expect host("desk").read_file_bytes("out")
        == mailbox_of(if letters == "" { "C" } else { letters })
    }
  })
}

test "at the quota, an unchanged file still succeeds, and a changed one leaves the last version" {
  with_server(() => {
    expect push("ann", mailbox_of("AB")).exit_code == 0
    kill()
    start(server_arguments(quota: 1))
    expect change_of(push("ann", mailbox_of("AB"))) == "version 1: unchanged"
    expect push("ann", mailbox_of(each("A", "BA", "ABC"))).stderr.contains("quota")
    expect pull("ann") == mailbox_of("AB")
  })
}

test "pushes that overlap each make their own file's version or fail, and no pull is a mix" {
  set_time_limit(120s)
  with_server(() => {
    expect push("ed", mailbox_of("A")).exit_code == 0
    files: [Str] = ["ABC", each("ADE", "AB", "CBA")]
    for letters in files { host("desk").write_file(letters, mailbox_of(letters)) }

    (pushes, pulls) = simulate(
      only: [],
      () => tasks.all(
        () => tasks.map(files, letters => List.filled_by(2, _ => run_client("push ed {letters}"))),
        () => List.filled_by(3, _ => pull("ed")),
      ),
    )

    for i, letters in files {
      for pushed in pushes[i] {
        if pushed.exit_code != 0 {
          expect pushed.exit_code == 1 and pushed.stderr.contains("run this again")
          continue
        }

        number = change_of(pushed).cut(':').0.trim_prefix("version ")
        expect pull("ed", "--version {number}") == mailbox_of(letters)
      }
    }

    for pulled in pulls {
      if pulled is some(file) {
        expect ["A", files[0], files[1]].any(letters => file == mailbox_of(letters))
      }
    }
  })
}

test "whatever fails during a catch-up, the old version stays, and the new one can be finished" {
  set_time_limit(120s)
  with_server(() => {
    expect push("ann", mailbox_of("AB")).exit_code == 0
    file = mailbox_of("BCA")
    host("desk").write_file("ann.mbox", file)
    pushed = simulate(() => run_client("push ann ann.mbox"))
    power_loss()
    start([])
    if pushed.exit_code != 0 { expect push("ann", file).exit_code == 0 }
    expect versions("ann") == "1 whole 2 2000\n2 whole 3 3000\n"
    expect pull("ann", "--version 1") == mailbox_of("AB") and pull("ann") == file
  })
}
