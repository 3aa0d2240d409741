// What has become of the icons so far.
import ../../src/results { Stage, Story }
import ./pixels { Cover, Pixels, size_name }

pub view Fates(heading: Str, stories: List<Story>) {
  if stories.is_empty() { return }
  <div>
    <h2>{heading}</h2>
    <div class="fates">
      for story in stories {
        <article
          class.out={story.status is :eliminated | :undrawn}
          class.shrunk={story.has_just_shrunk}
        >
          <div class="mount">
            if story.picture is some(picture) {
              <Pixels picture={picture} scale={4} label="Icon {story.number}"/>
            } else {
              <Cover label="Icon {story.number}"/>
            }
          </div>
          <div class="stack">
            <h3>
              if story.word is some(word) { {word} } else { "Icon {story.number}" }
              if story.is_mine {
                <small>" by you"</small>
              } else if story.artist is some(artist) {
                <small>" by {artist}"</small>
              }
            </h3>
            <FateBadge story={story}/>
            if story.status is not :in_play | :undrawn and story.stages.last() is some(stage) {
              <Tally stage={stage}/>
            } else if story.status is not :in_play and story.word is none {
              <small class="muted">"Its word is a secret until the end."</small>
            } else if story.picture is none {
              <small class="muted">
                "{story.guess_count.with_noun("guess", "guesses")} at {size_name(story.side)}"
              </small>
            }
          </div>
        </article>
      }
    </div>
  </div>
}

pub view FateBadge(story: Story, is_final: Bool = false) {
  live size = size_name(story.side)

  <span
    class="badge fate"
    class.success={story.status is :champion or story.has_just_shrunk}
    class.danger={story.status is :eliminated}
  >
    match story.status {
      :champion => "Readable at 8"
      :eliminated => "Out at {@size}"
      :undrawn => "Left blank"
      :in_play if is_final => "Stopped at {@size}"
      :in_play if story.has_just_shrunk => "Shrunk to {@size}"
      :in_play => "Needs more guesses"
    }
  </span>
}

// How many recognized an icon at one size, and what the rest took it for.
pub view Tally(stage: Stage) {
  <div class="tally">
    <p>
      if stage.guesses == 0 { "No guesses" } else { "{stage.right} of {stage.guesses} right" }
    </p>
    for mistake in stage.mistakes {
      <p class="mistake">"{mistake.count} said " <strong>{mistake.label}</strong></p>
    }
  </div>
}
