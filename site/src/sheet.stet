// What one device knows of its artist's icon. The grid shows this, and every save is made from it.
import ../../share/picture { Picture }

// `is_ready` is whether the picture is handed in.
pub data Version { picture: Picture, is_ready: Bool }

pub type Sheet {
  pub readonly saved: Version,
  pub readonly unsaved: Version? = none,  // what the artist has drawn or pressed since
}

pub fn Sheet.new(take saved: Version) -> Sheet { Sheet { saved } }

// What's on the grid.
pub fn Sheet.picture(self) -> Picture { @unsaved?.picture else @saved.picture }

pub fn Sheet.draw(edit self, picture: Picture) { @unsaved = Version { picture, is_ready: false } }

pub fn Sheet.hand_in(edit self) { @unsaved = Version { picture: @picture(), is_ready: true } }

// The server has said what's saved, which another device may have changed.
pub fn Sheet.hear(edit self, saved: Version) { @saved = saved }

// The server has saved `sent`.
pub fn Sheet.confirm(edit self, sent: Version) {
  @saved = sent
  if @unsaved == sent { @unsaved = none }
}
