// The field that covers a figure while it's typed over, and the hint beside it.
import widgets/floating
import ../state/typing
import ./words { signed }

pub view Editor(text: Str, current: Int) {
  <input
    id="entry"
    aria-label="New target"
    aria-describedby="entry-hint"
    aria-invalid={typing.was_refused}
    autocomplete="off"
    enterkeyhint="go"
    autofocus
    placeholder={current.with_commas()}
    value={text}
    on.input={typing.set_text(value)}
    on.blur={typing.leave()}
    on.keydown={
      match event.key {
        "Enter" | "Tab" => typing.submit()
        "Escape" => typing.cancel()
        else => return
      }
      event.prevent_default()
      event.stop_propagation()
    }
  />
  <floating.Panel id="entry-hint" anchor={:element("#entry")} popup_class="entry-hint">
    match typing.reading {
      :value(
        travelers
      ) => "{travelers.with_commas()} ({signed(travelers - current)}). Enter previews it."
      :mistake(mistake) if typing.was_refused => <span class="danger" role="alert">
        {mistake.message}
      </span>
      else => "Try 1200, +50, -5% or 2.6k."
    }
  </floating.Panel>
}
