// The player's choice of a close-up, and whether this window is one that offers it.
import storage

const upright_phone = "(max-width: 560px) and (orientation: portrait)"

// A notice that this wasn't saved could cover the wheels, and the switch works either way.
live setting = storage.slot("close-up", false, area: :device, shows_notice: false)

pub live is_on = @setting.value
pub var is_offered = Window.matches_media(upright_phone)

task follow_window {
  loop {
    @is_offered = Window.matches_media(upright_phone)
    await Window.wait_for(["resize"])
  }
}

pub view Switch() {
  <label class="switch">
    <input type="checkbox" role="switch" checked={@is_on} on.change={@setting.set(checked)}/>
    "Close-up"
  </label>
}
