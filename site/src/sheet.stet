// What one device knows of its artist's icon. The grid shows this, and every save is made from it.
import ../../share/picture { Picture }
import ../../share/revision { DeviceId, Origin, Revision }

// `is_ready` is whether the picture is handed in.
pub data Saved { picture: Picture, is_ready: Bool, revision: Revision }

// The number tells a change from an earlier one like it, whose save may still be on its way.
pub data Change { number: Int, picture: Picture, is_ready: Bool, origin: Origin }

pub type Sheet {
  device: DeviceId,
  changes_made: Int = 0,
  pub readonly saved: Saved,             // the latest that this device has heard of
  pub readonly unsaved: Change? = none,  // what the artist has drawn or pressed here
}

pub fn Sheet.new(device: DeviceId, take saved: Saved) -> Sheet { Sheet { device, saved } }

// What's on the grid.
pub fn Sheet.picture(self) -> Picture { @unsaved?.picture else @saved.picture }

// Whether the unsaved change would replace another device's work. The page then says so.
pub fn Sheet.is_overtaken(self) -> Bool {
  @unsaved is some(change) and @saved.revision.overtakes(change.origin)
}

// What there is to send.
pub fn Sheet.due(self) -> Change? {
  if @is_overtaken() { none } else { @unsaved }
}

pub fn Sheet.draw(edit self, picture: Picture) { @choose(picture, is_ready: false) }

pub fn Sheet.hand_in(edit self) { @choose(@picture(), is_ready: true) }

// The artist has been shown or told of all that this device has heard, so their choice replaces it.
fn Sheet.choose(edit self, take picture: Picture, is_ready: Bool) {
  origin = Origin { device: @device, seen: @saved.revision.number }
  @changes_made += 1
  @unsaved = Change { number: @changes_made, picture, is_ready, origin }
}

// The server has said what's saved.
pub fn Sheet.hear(edit self, saved: Saved) {
  if saved.revision.number <= @saved.revision.number { return }
  @saved = saved

  // They may have done the same on the other device, as by pressing "I'm done" on both.
  if @is_overtaken() and @unsaved is some(change) and saved.includes(change) { @unsaved = none }
}

fn Saved.includes(self, change: Change) -> Bool {
  @picture == change.picture and (@is_ready or not change.is_ready)
}

// The server has saved `sent`. News of that, or even of a later save, may come before this or
// after.
pub fn Sheet.confirm(edit self, sent: Change) {
  if @unsaved == sent { @unsaved = none }
  if not @saved.revision.overtakes(sent.origin) {
    @saved = Saved { ..@saved, picture: sent.picture, is_ready: sent.is_ready }
  }
}
