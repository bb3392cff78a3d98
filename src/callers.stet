// Who may call. Cameras only upload, claims staff browse, hold and correct pictures, and an
// administrator also changes the settings.
import error
import settings
import server/auth
import server/config
import server/http
import server/verbs

const camera_role = 0
pub const staff_role = 1
pub const admin_role = 2

pub type Reader = verbs.HasRole<Text, staff_role>

pub check Camera { pub readonly caller: http.SignedIn<Text> }

pub Camera is verbs.Caller<Text> {
  checks = ["camera"]
  fn admit(take by: http.SignedIn<Text>, _given: (), edit _tx: verbs.NoDatabase) -> Camera {
    if by.role != camera_role { fail error.forbidden("only a camera may upload") }
    Camera { caller: by }
  }
}

pub type Tokens { cameras: config.Tokens, staff: config.Tokens, admins: config.Tokens }

pub fn Tokens.from_env() -> Tokens {
  cameras = config.tokens_from_env("CAMERA_TOKENS")
  staff = config.tokens_from_env("STAFF_TOKENS")
  admins = config.tokens_from_env("ADMIN_TOKENS")
  if cameras.overlaps(staff) or cameras.overlaps(admins) or staff.overlaps(admins) {
    fail settings.invalid("CAMERA_TOKENS, STAFF_TOKENS and ADMIN_TOKENS", "share a token")
  }

  Tokens { cameras, staff, admins }
}

pub fn Tokens.sign_in(self, request: http.SignInRequest) -> auth.SignIn<Text> {
  if auth.verify_token(request.bearer(), @cameras) is some(proof) {
    return auth.by_proof(proof, camera_role)
  }

  if auth.verify_token(request.bearer(), @staff) is some(proof) {
    return auth.by_proof(proof, staff_role)
  }

  auth.by_proof(auth.verify_token(request.bearer(), @admins), admin_role)
}
