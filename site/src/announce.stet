// Tells the clerk what was just done, one toast at a time.
import widgets/toasts

// Only the kind of toast that's waited for can be taken away, which stopping its action does.
pub action show(text: Text, kind: toasts.Kind = :info) {
  restart if running

  _ = await toasts.show_with_button(text, "", kind: kind, duration: 5s)
}
