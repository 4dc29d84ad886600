// Brief notices, which are shown on the stage.
import widgets/toasts

// In a window that's short and narrow, the stage may have been scrolled away.
pub fn show(text: Str) {
  toasts.show(text)
  Window.scroll_into_view("stage")
}
