// Signing out erases whatever is unsent on the device, so it asks first if there's anything.
import drafts
import widgets/dialog

pub fn sign_out() {
  if has_unsent_writing() {
    is_agreed = await dialog.confirm(
      "Sign out?",
      detail: "This device has a turn or an invention that hasn't been sent. It will be erased.",
      accept: "Erase and sign out",
      is_destructive: true,
    )

    if not is_agreed { return }
  }

  Server.sign_out("/")
}

// Only a turn and an invention have drafts. This covers every coat, and every tab.
pub fn has_unsent_writing() -> Bool { not drafts.all.is_empty() }
