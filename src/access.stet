// Who may call. The forum's application and the moderators have separate routes, and neither may
// use the other's.

import error
import settings
import server/auth
import server/config
import server/http { SignedIn }
import server/saved_state { Tx }
import server/verbs

pub const forum_role = 1
const moderator_role = 2

pub type Credentials { forum: config.Tokens, moderators: config.Tokens }

pub fn credentials_from_env() -> Credentials {
  forum = config.tokens_from_env("FORUM_TOKENS")
  moderators = config.tokens_from_env("MODERATOR_TOKENS")
  if forum.overlaps(moderators) or forum.names().any(name => moderators.has(name)) {
    fail settings.invalid("MODERATOR_TOKENS", "shares a name or a token with FORUM_TOKENS")
  }

  Credentials { forum, moderators }
}

pub fn Credentials.sign_in(self, request: http.SignInRequest) -> auth.SignIn<Text> {
  if auth.verify_token(request.bearer(), @forum) is some(proof) {
    return auth.by_proof(proof, forum_role)
  }

  auth.by_proof(auth.verify_token(request.bearer(), @moderators), moderator_role)
}

pub fn is_moderator(name: Str) -> Bool { settings.Given<Credentials>.get().moderators.has(name) }

// The forum's application.
pub check Forum { pub caller: SignedIn<Text> }

pub Forum is verbs.Caller<Text> {
  checks = ["forum"]
  fn admit(take by: SignedIn<Text>, _given: (), edit _tx: verbs.NoDatabase) -> Forum {
    if by.role != forum_role {
      fail error.forbidden("Only the forum's application may do this.")
    }

    Forum { caller: by }
  }
}

pub fn is_by_forum(tx: Tx) -> Bool { tx.role == forum_role }

pub check Moderator { pub caller: SignedIn<Text> }

pub Moderator is verbs.Caller<Text> {
  checks = ["moderator"]
  fn admit(take by: SignedIn<Text>, _given: (), edit _tx: verbs.NoDatabase) -> Moderator {
    if by.role != moderator_role { fail error.forbidden("Only a moderator may do this.") }
    Moderator { caller: by }
  }
}
