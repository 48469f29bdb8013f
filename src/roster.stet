// Who may call. The roster is a file with a name, a role and a token on each line.
import net
import server/auth_throttle
import server/config
import ./report { Caller, Name }

const relay_role = 0
const source_role = 1

pub type Roster { tokens: config.Tokens, pub readonly sources: List<Text> }

pub fn read(file: Path) -> Roster {
  tokens = config.tokens_from_file(file)
  (relays, sources) = (tokens.names_with(relay_role), tokens.names_with(source_role))
  for name in tokens.names() {
    if Name.of(name) is none {
      fail config.exit_error(2, "the roster has a bad name: {name}")
    }

    if relays.has(name) == sources.has(name) {
      fail config.exit_error(2, "{name} needs one role: 0 for a relay, or 1 for a source")
    }
  }

  Roster { tokens, sources }
}

// Returns none if the token is wrong, or if its sender has made too many wrong guesses.
pub fn Roster.sign_in(self, socket: net.Conn, token: Str) -> Caller? {
  :valid(owner) = auth_throttle.verify_token_text(socket, token, @tokens) else return none
  name = Name.of(owner) else panic("the names were checked when the roster was read")
  Caller { name, is_source: @sources.has(owner) }
}
