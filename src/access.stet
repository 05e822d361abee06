// Who may call the service: marketers, and the campaign system that sends their campaigns.
import error
import settings
import server/auth
import server/config
import server/http { SignedIn }
import server/verbs

pub const marketer_role = 1
pub const sender_role = 2

pub type Tokens { marketers: config.Tokens, senders: config.Tokens }

pub fn read_tokens() -> Tokens {
  marketers = config.tokens_from_env("MARKETER_TOKENS")
  senders = config.tokens_from_env("SENDER_TOKENS")
  if senders.overlaps(marketers) or senders.names().any(name => marketers.has(name)) {
    fail settings.invalid("SENDER_TOKENS", "shares a name or a token with MARKETER_TOKENS")
  }

  Tokens { marketers, senders }
}

pub fn Tokens.sign_in(self, request: http.SignInRequest) -> auth.SignIn<Text> {
  if auth.verify_token(request.bearer(), @marketers) is some(verified) {
    return auth.by_proof(verified, marketer_role)
  }

  auth.by_proof(auth.verify_token(request.bearer(), @senders), sender_role)
}

pub check Marketer { pub caller: SignedIn<Text> }

pub Marketer is verbs.Caller<Text> {
  checks = ["marketer"]
  fn admit(take by: SignedIn<Text>, _given: (), edit _tx: verbs.NoDatabase) -> Marketer {
    if by.role != marketer_role { fail error.forbidden() }
    Marketer { caller: by }
  }
}

// The campaign system.
pub check Sender { pub caller: SignedIn<Text> }

pub Sender is verbs.Caller<Text> {
  checks = ["sender"]
  fn admit(take by: SignedIn<Text>, _given: (), edit _tx: verbs.NoDatabase) -> Sender {
    if by.role != sender_role { fail error.forbidden() }
    Sender { caller: by }
  }
}
