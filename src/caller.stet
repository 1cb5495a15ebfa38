// Finds out who is running the command.
import unix { Process }
import ./accounts { Account }
import ./problems

// Staff can only write the store by running this program as its owner, through sudo, which sets
// these variables itself. Whoever could set them falsely could just as well write the files.
pub fn identify() -> Account {
  (some(uid_text), some(name)) = (Env.get("SUDO_UID"), Env.get("SUDO_USER"))
    else fail problems.refused("run this through sudo, so that it's known who you are")
  uid = uid_text.to_int() else fail problems.refused("SUDO_UID isn't a user ID")
  if uid < 0 { fail problems.refused("SUDO_UID isn't a user ID") }
  if name.is_empty() or name.chars.any(c => c.is_unsafe_to_print()) {
    fail problems.refused("SUDO_USER isn't a user's name")
  }

  if uid == 0 or uid == Process.user() {
    fail problems.refused("use your own account, and not root or the store's owner")
  }

  Account { uid, name: "{name}" }
}
