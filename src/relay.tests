// Stands between the real client and the real server for a test, one round trip at a time.
import server/scenarios { CommandResult, close, host, listen_at, write_bytes }
import ./setup { token }

// What the relay does with the requests of one round trip.
pub type Move =
  | pass
  | alter(List<u8>)  // The server gets these bytes instead.
  | cut              // The link is cut, and the server gets nothing.
  // The connection ends with `ERR busy`, and the relay takes the client's next one.
  | turn_away(is_done_anyway: Bool)

// `sent` is all that the client sent in those round trips.
pub data Relayed { trips: Int, sent: List<u8>, ended: CommandResult }

// Runs the client with these arguments. `choose` is given the number of round trips so far and the
// next one's requests. `gets_per_trip` holds back the rest of the GETs that were sent together.
pub fn relay(
  arguments: Str,
  choose: fn(Int, [u8]) -> Move,
  gets_per_trip: Size? = none,
) -> Relayed {
  listen_at("client", 9000)
  command = "TOKEN={token} --server server:9000 {arguments}"
  running = host("desk").start_command(command, program: "client")
  var sent = List<u8>(), reply = List<u8>(), waiting = List<u8>(), trips = 0, is_linked = false
  loop {
    patience = if is_linked { 1s } else { 1m }  // A push pauses before it connects again.
    var request = waiting + write_bytes("client", reply, patience).bytes()
    waiting.clear()
    if request.is_empty() { break }
    if gets_per_trip is some(most) and request.starts_with("GET") {
      size = request.split('\n').list().first_items(most).sum(line => line.size + 1)
      waiting = request.split_off(min(size, request.size))
    }

    move = choose(trips, request)
    reply = match move {
      :pass => ask_server(request)
      :alter(altered) => ask_server(altered)
      :cut => []
      :turn_away(is_done_anyway) => {
        _ = ask_server(if is_done_anyway { request } else { [] })
        _ = write_bytes("client", "ERR busy\n", 10ms)
        []
      }
    }

    is_linked = move is :pass | :alter(_)
    if not is_linked { hang_up() }
    if move is :cut { break }
    sent.extend(request)
    trips += 1
  }

  exit_code = running.wait_for_exit(1s) else panic("the client didn't exit")
  if is_linked { hang_up() }
  ended = CommandResult { exit_code, stdout: running.stdout(), stderr: running.stderr() }
  Relayed { trips, sent, ended }
}

fn ask_server(request: [u8]) -> List<u8> { write_bytes("server", request, 1s).bytes() }

fn hang_up() {
  for name in ["client", "server"] { close(name) }
}

// Only counts what the client sends.
pub fn watch(arguments: Str) -> Relayed { relay(arguments, (_, _) => :pass) }

// Pushes the file, and cuts the link at the first round trip that `cuts` picks.
pub fn cut_push(mailbox: Str, file: [u8], cuts: fn(Int, [u8]) -> Bool, options: Str = "") {
  host("desk").write_file("relayed", file)
  _ = relay("push {mailbox} relayed {options}", (trips, request) => {
    if cuts(trips, request) { :cut } else { :pass }
  })
}
