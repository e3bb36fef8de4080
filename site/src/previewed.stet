// A preview that the server works out as someone types, along with the controls that act on it.
import calls

// `latest` is none while the preview is on its way. The last one then stays, so that the page
// doesn't jump. But it's of something else, so it's dimmed and its controls do nothing.
pub view Previewed<T: Copy + Equal + Owned>(latest: T?, body: view(T)) {
  live shown = calls.keep_previous(latest)

  if @shown.value is some(preview) {
    <fieldset class="stack" aria-label="Preview" disabled={@shown.is_stale}>body(preview)</fieldset>
  } else {
    <p class="muted">"Checking…"</p>
  }
}
