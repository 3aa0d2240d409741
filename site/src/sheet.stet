// What one device knows of its artist's icon. The grid shows this, and every save is made from it.
import ../../share/picture { Picture }
import ../../share/revision { DeviceId, Origin, Revision }

// `is_ready` is whether the picture is handed in.
pub data Saved { picture: Picture, is_ready: Bool, revision: Revision }

// The number tells a change from an earlier one like it, whose save may still be on its way.
pub data Change { number: Int, picture: Picture, is_ready: Bool, origin: Origin }

pub type Sheet {
  device: DeviceId,
  changes_made: Int = 0,
  pub readonly saved: Saved,              // the latest that this device has heard of
  pub readonly unsaved: Change? = none,   // what the artist has drawn or pressed here
  pub readonly outside_changes: Int = 0,  // how many pictures it has taken from other devices
}

pub fn Sheet.new(take device: DeviceId, take saved: Saved) -> Sheet { Sheet { device, saved } }

// What's on the grid.
pub fn Sheet.picture(self) -> Picture { @unsaved?.picture else @saved.picture }

// Whether the unsaved change would replace another device's work. The page then says so.
pub fn Sheet.is_overtaken(self) -> Bool {
  @unsaved is some(change) and @saved.revision.overtakes(change.origin)
}

// What there is to send.
pub fn Sheet.due(self) -> Change? {
  if @is_overtaken() { none } else { @unsaved }
}

// The artist has been shown or told of all that this device has heard, so these two replace it.
pub fn Sheet.draw(edit self, picture: Picture) {
  claim @picture() == picture and @due()?.picture == picture

  @change(picture, false, @here_and_now())
}

pub fn Sheet.hand_in(edit self) {
  claim @picture() == old @picture()
  claim @due() is some(change) and change.is_ready and change.picture == old @picture()

  @change(@picture(), true, @here_and_now())
}

// An Undo or a Redo is no such choice, so it leaves an overtaken grid overtaken.
pub fn Sheet.retrace(edit self, picture: Picture) {
  claim @picture() == picture
  claim @due()?.picture == if old @is_overtaken() { none } else { some(picture) }

  @change(picture, false, @unsaved?.origin else @here_and_now())
}

fn Sheet.here_and_now(self) -> Origin { Origin { device: @device, seen: @saved.revision.number } }

fn Sheet.change(edit self, take picture: Picture, is_ready: Bool, take origin: Origin) {
  @changes_made += 1
  @unsaved = Change { number: @changes_made, picture, is_ready, origin }
}

// The server has said what's saved.
pub fn Sheet.hear(edit self, saved: Saved) {
  // News never takes unsaved work off the grid, or makes it look newer than it is.
  claim if old @unsaved is some(change) {
    @unsaved == change or (@unsaved is none and @saved == saved and saved.picture == change.picture)
  }

  claim if old @unsaved is none { @unsaved is none }
  claim @picture() == old @picture() or @outside_changes > old @outside_changes

  if saved.revision.number <= @saved.revision.number { return }
  is_redrawn = saved.picture != @saved.picture
  @saved = saved

  // They may have done the same on the other device, as by pressing "I'm done" on both.
  if @is_overtaken() and @unsaved is some(change) and saved.includes(change) { @unsaved = none }
  if is_redrawn and @unsaved is none { @outside_changes += 1 }
}

fn Saved.includes(self, change: Change) -> Bool {
  @picture == change.picture and (@is_ready or not change.is_ready)
}

// The server has saved `sent`. News of that, or of a later save, may come before this or after.
pub fn Sheet.confirm(edit self, sent: Change) {
  // A change that was made since stays on the grid, and only another device's save replaces it.
  claim @unsaved == if old @unsaved == sent { none } else { old @unsaved }
  claim @picture() == old @picture()
    or (@outside_changes > old @outside_changes and @saved.revision.device != sent.origin.device)

  if @unsaved is none { return }

  // The grid falls back on `saved`, so that needs the picture now. The reply has no revision, and
  // a guess at it could make `hear` pass over news of another device's save. The old one is safe to
  // keep, since a device's own save never overtakes it.
  if not @saved.revision.overtakes(sent.origin) {
    @saved = Saved { ..@saved, picture: sent.picture, is_ready: sent.is_ready }
  }

  if @unsaved == sent {
    @unsaved = none
    if @saved.picture != sent.picture { @outside_changes += 1 }
  }
}
