// Finding the damaged files that an upload could mend.
//
// An upload's id isn't known until its last byte, and the change that saves it can't read a file.
// So this looks at each stored picture that the upload could turn out to be.
import server/attachments { File }
import server/blobs
import ./picture { Sighting }
import ./state { database }

// A lane's cameras may all fire at once, but only a stuck clock gives more pictures one sighting.
const most_checked = 16

// `unchecked` means that there were too many pictures to read them all at every upload.
pub type Damage = found(List<File>) | unchecked

// `size` is the upload's, if that's known.
pub fn Damage.find(sighting: Sighting, size: Int?) -> Damage {
  files = database.state().files_seen_as(sighting, most_checked + 1)
  if files.size > most_checked { return :unchecked }
  :found(files.filter(file => file.blob.size == (size else file.blob.size) and not is_sound(file)))
}

pub fn Damage.may_include(self, file: File) -> Bool {
  if self is :found(files) { files.has(file) } else { true }
}

pub fn Damage.is_worse_than(self, earlier: Damage) -> Bool {
  self is :found(files) and not files.all(file => earlier.may_include(file))
}

// Reading a file checks it, just as sending its image does. One that can't be read for any other
// reason is better replaced than trusted.
fn is_sound(file: File) -> Bool {
  blobs.read(database.upload_folder(), file.blob, 0, file.blob.size, _ => {}) catch _ {
    return false
  }

  true
}
