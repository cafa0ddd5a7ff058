// A *hold* stops publication, so that the chief can go through a restored copy of the data first.
// It comes from the server's settings, and isn't saved.
import settings

// An empty value is refused too. It may be a script's slip, and publishing can't be undone.
pub fn read_setting() -> Bool {
  value = Env.get("HOLD_PUBLICATION") else return false
  if value != "0" and value != "1" { fail settings.invalid("HOLD_PUBLICATION", "must be 0 or 1") }
  value == "1"
}
