// Showing a picture.
import icons { Icon }
import ../../share/picture { next_side, Picture }

pub fn size_name(side: Int) -> Text { "{side} × {side}" }

// Each square is `scale` pixels wide, so a picture that has fewer of them really is smaller.
pub view Pixels(picture: Picture, scale: Int, label: Str) {
  live width = picture.side * scale

  <svg
    class="pixels"
    role="img"
    aria-label={label}
    viewBox="0 0 {picture.side} {picture.side}"
    width={@width}
    height={@width}
  >
    <path d={outline(picture)}/>
  </svg>
}

// Fills the mount of a picture that the player may not see yet.
pub view Cover(label: Str) {
  <div class="cover" role="img" aria-label="{label}, covered"><Icon name={icons.eye_off}/></div>
}

// An SVG path that covers the black squares.
pub fn outline(picture: Picture) -> Text {
  var path = ""
  for at, is_black in picture.squares {
    if is_black { path.add("M{at % picture.side} {at / picture.side}h1v1h-1z") }
  }

  path
}

// Pictures of one icon at each of its sizes, side by side.
pub view Strip(pictures: List<Picture>, scale: Int, label: Str) {
  <div class="strip">
    for picture in pictures key picture.side {
      <figure>
        <Pixels picture={picture} scale={scale} label="{label} at {size_name(picture.side)}"/>
        <figcaption>"{picture.side}"</figcaption>
      </figure>
    }
  </div>
}

// The picture, and what it would become at each smaller size if it were never retouched.
pub fn forecast(picture: Picture) -> List<Picture> {
  smaller = next_side(picture.side) else return [picture]
  [copy picture] + forecast(picture.shrunk_to(smaller))
}
