// Starts the real server on a simulated machine, for the tests that talk to it.
import server/scenarios
import ./main as server
import ./client/main as client

pub const token = token_of("acme")
pub const rival_token = token_of("rival")

pub fn token_of(company: Str) -> Text { "{company}-0123456789abcdef" }

// With no quota, the server uses its default.
pub fn server_arguments(quota: Size? = none) -> List<Text> {
  var arguments: List<Text> = ["--listen=0.0.0.0:8090", "--data=data"]
  if quota is some(bytes) { arguments.push("--quota={bytes}") }
  arguments
}

pub fn server_settings(quota: Size? = none) -> List<Text> {
  ["TOKENS=acme:{token},rival:{rival_token}"] + server_arguments(quota)
}

// The scenario may also run the real client, as desk.tests does.
pub fn with_server(quota: Size? = none, scenario: fn()) {
  settings = server_settings(quota)
  scenarios.run(
    server.main,
    settings: settings.map(setting => setting[..]),
    other_programs: _ => client.main(),
    scenario,
  )
}
