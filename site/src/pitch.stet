// What the game is, for someone who hasn't played it.
import ../../share/picture { Picture }
import ./pixels { forecast, Strip }

const umbrella = """
  .......##.......
  .....######.....
  ...##########...
  ..############..
  .##############.
  ################
  ################
  ##..##.##.##..##
  .......##.......
  .......##.......
  .......##.......
  .......##.......
  .......##.......
  ...#...##.......
  ...##.###.......
  ....####........
  """

pub view Pitch() {
  <div class="pitch">
    <Strip pictures={forecast(Picture.from_art(16, umbrella))} scale={6} label="An umbrella"/>
    <h1>"Is it readable at " <em>"eight pixels?"</em></h1>
    <ol>
      <li><strong>"Draw"</strong> " your secret word on a small grid."</li>
      <li><strong>"Guess"</strong> " what everyone else has drawn."</li>
      <li><strong>"Shrink,"</strong> " and survive while they can still tell."</li>
    </ol>
  </div>
}
