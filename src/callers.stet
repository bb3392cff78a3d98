// Who may call. Cameras only upload. Clerks, who are the claims staff, browse, hold and correct
// pictures. An administrator does all that a clerk does, and also changes the settings.
import error
import settings
import server/auth
import server/config
import server/http
import server/verbs

const camera_role = 0
pub const clerk_role = 1
pub const admin_role = 2

// A clerk or an administrator.
pub type Clerk = verbs.HasRole<Text, clerk_role>

// The server library says "staff" for whoever runs a service, which isn't our claims staff. Its
// `Staff` are those who have `Config.staff_role`, and main sets that to `admin_role`.
pub type Admin = http.Staff<Text>

pub check Camera { pub readonly caller: http.SignedIn<Text> }

pub Camera is verbs.Caller<Text> {
  checks = ["camera"]
  fn admit(take by: http.SignedIn<Text>, _given: (), edit _tx: verbs.NoDatabase) -> Camera {
    if by.role != camera_role { fail error.forbidden("only a camera may upload") }
    Camera { caller: by }
  }
}

pub type Tokens { cameras: config.Tokens, clerks: config.Tokens, admins: config.Tokens }

pub fn Tokens.from_env() -> Tokens {
  cameras = config.tokens_from_env("CAMERA_TOKENS")
  clerks = config.tokens_from_env("STAFF_TOKENS")
  admins = config.tokens_from_env("ADMIN_TOKENS")
  if cameras.overlaps(clerks) or cameras.overlaps(admins) or clerks.overlaps(admins) {
    fail settings.invalid("CAMERA_TOKENS, STAFF_TOKENS and ADMIN_TOKENS", "share a token")
  }

  Tokens { cameras, clerks, admins }
}

pub fn Tokens.sign_in(self, request: http.SignInRequest) -> auth.SignIn<Text> {
  if auth.verify_token(request.bearer(), @cameras) is some(proof) {
    return auth.by_proof(proof, camera_role)
  }

  if auth.verify_token(request.bearer(), @clerks) is some(proof) {
    return auth.by_proof(proof, clerk_role)
  }

  auth.by_proof(auth.verify_token(request.bearer(), @admins), admin_role)
}
