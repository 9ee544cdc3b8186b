// A toast that can be taken back.
import widgets/toasts

// Waits until the toast has gone, and takes it away if the caller is stopped first. Only a toast
// with a button does that, so this one has an empty button, which style.css hides.
pub fn show_notice(text: Str, kind: toasts.Kind = :info, duration: Duration = 0s) {
  _ = await toasts.show_with_button(text, "", kind: kind, duration: duration)
}
