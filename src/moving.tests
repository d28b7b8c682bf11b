// These tests run the real client against the real server.
import sim
import tasks
import server/scenarios { host, kill, listen_at, set_disk_fault, start, wait, write_bytes }
import /share/fingerprint
import /share/samples { base64_lines, in_mbox, mail_with, mailbox_of, noise }
import ./desk { bytes_sent, change_of, error_of, pull, push, run_client }
import ./relay { relay, watch }
import ./setup { rival_token, server_arguments, token, with_server }
import ./client/main as client

with scenarios

fn status(mailbox: Str) -> Text {
  reply = write_bytes("probe", "LOGIN {token}\nSTATUS {mailbox}\n", 10s)
  scenarios.close("probe")
  reply.bytes().utf8_lossy().trim_prefix("OK\n").trim_end()
}

// A mailbox of two messages, of which the first has this attachment.
fn mailbox_with(deck: [u8], width: Int = 76, ending: Str = "\r\n") -> List<u8> {
  in_mbox(mail_with(base64_lines(deck, width, ending))) + in_mbox("Subject: Hi\n\n>From me\n")
}

test "a colleague's copy of an attachment isn't sent again" {
  with_server(() => {
    deck = noise(20_000)
    expect 20_000 < bytes_sent(push("ann", mailbox_with(deck))) < 22_500
    expect bytes_sent(push("bo", mailbox_with(deck, 61, "\n"))) < 1_000
    expect status("ann") == "WHOLE 2" and status("bo") == "WHOLE 2"
    expect pull("ann") == mailbox_with(deck) and pull("bo") == mailbox_with(deck, 61, "\n")
  })
}

test "a held attachment isn't sent again under an encoding's name in quotes" {
  set_time_limit(120s)
  with_server(() => {
    (deck, rows) = (noise(600_000), "café,price\n".repeat(21_000))
    for (name, content) in [("deck", copy deck), ("rows", copy rows.bytes)] {
      expect push(name, mail_with(base64_lines(content))).exit_code == 0
    }

    slides = mail_with(base64_lines(deck), encoding: `"base64"`)
    expect bytes_sent(push("ann", slides)) < 5_000 and pull("ann") == slides

    encoded = rows.replace("é", "=C3=A9")
    usual = bytes_sent(push("bo", mail_with(encoded, encoding: "Quoted-Printable")))
    prices = mail_with(encoded, encoding: `"Quoted-Printable"`)
    expect bytes_sent(push("cy", prices)) <= usual + 100 and pull("cy") == prices
  })
}

test "the client says what's wrong with its token or its file" {
  with_server(() => {
    arguments = "--server server:8090 push ann absent.mbox"
    desk = host("desk")
    expect desk.run_command(arguments, program: "client").exit_code == 2
    denied = desk.run_command("TOKEN=wrong {arguments}", program: "client")
    expect denied.exit_code == 1 and denied.stderr.contains("doesn't accept this token")
    absent = run_client("push ann absent.mbox")
    expect absent.exit_code == 1 and absent.stderr.contains("absent.mbox")
    expect status("ann") == "ERR missing"
  })
}

test "any file comes back exactly, and makes the right number of messages" {
  with_server(() => {
    files: List<(List<u8>, Int)> = [
      ([], 0),
      (concat(["From "]), 1),
      (noise(3_000), 1),
      (mail_with(base64_lines(noise(900))), 1),
      (concat(["\n", in_mbox("Subject: after a blank line\n")]), 1),
      (concat([in_mbox("A: b\r\n\r\n>>From x\nFrom here\r"), "\n\n", in_mbox(""), "no ending"]), 2),
      (concat([in_mbox("Content-Length: 7\n\nFrom -\n"), "From -"]), 2),
    ]
    for i, (file, count) in files {
      expect push("box-{i}", file).exit_code == 0
      expect status("box-{i}") == "WHOLE {count}"
      expect pull("box-{i}") == file
    }
  })
}

test "a held attachment is skipped in an odd file too" {
  with_server(() => {
    rows = "name,price\n".repeat(500)
    expect bytes_sent(push("ann", mail_with(base64_lines(rows)))) > rows.size

    mail = mail_with(base64_lines(rows, 60, "\n"))
    plain = "Content-Type: text/csv; name=a.csv\n\n{rows}"
    quoted = "Content-Transfer-Encoding: quoted-printable\n{plain}"
    two = in_mbox(mail) + in_mbox(mail)
    (file, count) = each(
      (concat([each("\n", "\r\n", " \n\n"), two]), 2),                    // blank lines come first
      (concat(["\u{feff}", two]), 2),                                     // a byte order mark
      (concat(["From -\r\n", mail, "\r\nFrom -\r\n", mail, "\r\n"]), 2),  // CR LF throughout
      (concat(["From -\n", mail, "From -\n", mail]), 2),                  // no blank line between
      (in_mbox(concat([">From bo@example.com\n", mail])), 1),             // an older separator
      (in_mbox(mail[..mail.size - 9]), 1),                                // no closing boundary
      (in_mbox(concat(["Content-Length: 1\n", mail])), 1),                // a wrong length
      (in_mbox(each(plain, quoted)), 1),                                  // only an attachment
      (concat([each("", "\u{feff}"), "From -\r\n", plain, "\r\n"]), 1),
    )

    // The attachment is one piece, so sending it in any form would take at least its size.
    expect bytes_sent(push("bo", file)) < rows.size
    expect status("bo") == "WHOLE {count}"
    expect pull("bo") == file
  })
}

// The client's own recipes are right, so the test stands between the two programs and spoils some.
test "the client sends literally just the attachment whose recipe doesn't reproduce it" {
  with_server(() => {
    (deck, photo) = (noise(900), noise(900, seed: 2))
    (spoiled, sound) = (base64_lines(deck, 76, "\r\n"), base64_lines(photo, 76, "\n"))
    next_part = "\r\n--cut\r\nContent-Transfer-Encoding: base64\r\n\r\n"
    file = mail_with(concat([spoiled, next_part, sound]))
    host("desk").write_file("ann.eml", file)
    relayed = relay("push ann ann.eml", (_, sent) => :alter(sent.replace(",0,0d0a", ",0,0a0d")))
    expect relayed.ended.exit_code == 0
    expect relayed.sent.contains(spoiled)
    expect relayed.sent.contains(photo) and not relayed.sent.contains(sound)
    expect pull("ann") == file
  })
}

test "names that differ in any way are different mailboxes, and the client counts what it moves" {
  mailboxes: [(Str, Str, Str, Str)] = [
    ("ann", "ABC", "3 messages", "3,000"),
    ("Ann", "D", "1 message", "1,000"),
    ("é/x", "E", "1 message", "1,000"),
    ("nil", "", "0 messages", "0"),
  ]
  with_server(() => {
    for (name, letters, messages, size) in mailboxes {
      host("desk").write_file("file", mailbox_of(letters))
      pushed = watch("push {name} file")
      sent = (pushed.sent.size - "LOGIN {token}\n".size).with_commas()
      expect pushed.ended.exit_code == 0
      expect pushed.ended.stdout.lines()[0] == "{messages} confirmed: sent {sent} bytes for {size}"
    }

    for (name, letters, messages, _) in mailboxes {
      expect run_client("pull {name} --out out").stdout == "{messages} restored\n"
      expect host("desk").read_file_bytes("out") == mailbox_of(letters)
    }

    expect run_client("pull ann --out out --message 2").stdout == "1 message restored\n"
  })
}

test "a body line that reads like a separator splits its message, unless it's quoted" {
  with_server(() => {
    line = "From 10:00 on 3 March 2027 we are closed.\n"
    (bare, quoted) =
      (in_mbox("Subject: x\n\nHi,\n\n{line}"), in_mbox("Subject: x\n\nHi,\n\n>{line}"))
    expect change_of(push("bare", bare)) == "version 1: 2 added, 0 removed"
    expect pull("bare", "--message 2") == concat([line, "\n"])
    expect change_of(push("quoted", quoted)) == "version 1: 1 added, 0 removed"
    expect pull("bare") == bare and pull("quoted") == quoted
  })
}

test "one message can be pulled by its number" {
  with_server(() => {
    expect push("ann", mailbox_with(noise(900))).exit_code == 0
    expect pull("ann", "--message 2") == in_mbox("Subject: Hi\n\n>From me\n")
    expect pull("ann", "--message 3") is none and pull("bo") is none
  })
}

test "a broken push resumes from its stored pieces, and isn't taken for a whole mailbox" {
  set_time_limit(120s)
  with_server(() => {
    first = in_mbox("Subject: first\n")
    expect push("ann", first).exit_code == 0
    second = in_mbox("Subject: second\n")
    file = first + second + mailbox_with(noise(600_000))

    // Each save takes a second, so the server dies partway through the attachment.
    set_disk_fault(:slow(1s))
    (broken, _) = tasks.all(
      () => push("ann", file),
      () => {
        wait(5.5s)
        kill()
      },
    )
    set_disk_fault(:ok)
    start([])
    expect broken.exit_code == 1 and broken.stderr.contains("run this again")
    expect pull("ann") is none and pull("ann", "--partial") == first + second
    expect run_client("pull ann --out out").stderr.contains("version 1")

    expect 10_000 < bytes_sent(push("ann", file)) < 300_000
    expect pull("ann") == file
  })
}

test "a push that meets the quota leaves its pieces counted, and carries on from them later" {
  set_time_limit(120s)
  with_server(quota: 1_000_000, () => {
    large = in_mbox(mail_with(base64_lines(noise(2_000_000))))
    host("desk").write_file("large", large)
    expect error_of("push ann large").contains("quota")
    expect error_of("versions ann") == error_of("versions nobody")

    host("desk").write_file("small", in_mbox(mail_with(base64_lines(noise(100_000, seed: 2)))))
    expect error_of("push bo small").contains("quota")
    expect run_client("push bo small", rival_token).exit_code == 0

    kill()
    start(server_arguments())
    expect bytes_sent(push("ann", large)) < 1_100_000 and pull("ann") == large
  })
}

test "the client keeps its connection from idling while it scans a slow file" {
  with_server(() => {
    file = in_mbox("Subject: x\n").repeat(50)
    expect push("ann", file).exit_code == 0
    usual = bytes_sent(push("ann", file))
    pushing = "push ann ann.mbox"
    (slow, _) = sim.pause_at_file_operation(25, 5m, () => run_client(pushing), _ => wait(2m))
    expect bytes_sent(slow) == usual + "VERSIONS\n".size
  })
}

test "mailboxes that are pushed at once all come back, even two pushes of the same one" {
  with_server(() => {
    deck = noise(900)
    host("desk").write_file("wide", mailbox_with(deck))
    host("desk").write_file("narrow", mailbox_with(deck, 40))
    commands: [Str] = ["push ann wide", "push ann wide", "push bo narrow"]
    pushed = simulate(only: [], () => tasks.map(commands, command => run_client(command)))
    expect pushed.all(each_push => each_push.exit_code == 0)
    expect pull("ann") == mailbox_with(deck) and pull("bo") == mailbox_with(deck, 40)
  })
}

test "whatever fails, a push that succeeded is kept, and one that didn't can be finished" {
  set_time_limit(120s)
  with_server(() => {
    file = mailbox_with(noise(900))
    host("desk").write_file("ann.mbox", file)
    pushed = simulate(() => run_client("push ann ann.mbox"))
    if pushed.exit_code != 0 { expect push("ann", file).exit_code == 0 }
    expect pull("ann") == file
  })
}

test "a message that arrives damaged or cut short doesn't replace the file" {
  scenarios.run(client.main, autostart: false, settings: ["TOKEN={token}"], () => {
    scenarios.write_file("out", "old")
    listen_at("server", 9000)
    pulling = scenarios.start_command("--server 127.0.0.1:9000 pull ann --out out")
    header = "MESSAGE 3 {fingerprint.to_hex(fingerprint.of("tea"))}\n"
    body = each("tea", "sea", "te")
    _ = write_bytes("server", "", 1s)
    for reply in ["OK\n", "VERSIONS 1\n1 WHOLE 1 3 1\n", "{header}{body}"] {
      _ = write_bytes("server", reply, 1s)
    }

    scenarios.close("server")
    expect pulling.wait_for_exit(1s) == if body == "tea" { 0 } else { 1 }
    expect scenarios.read_file("out") == if body == "tea" { "tea" } else { "old" }
  })
}
