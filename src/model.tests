// A plain version of one game, written from SPEC.md and NOTES.md, for random_games.tests to compare
// the server with. It borrows only how a picture shrinks, which has a plain version of its own.
import ../share/picture { Picture }
import ../share/words { Word }
import ./game { Phase, RetouchLimit }
import ./guessing { Card }
import ./icon { Status }
import ./results { Mistake, Stage, Story }

pub type Move =
  | join
  | set_closed(Bool)
  | draw(Picture)
  | open_guessing
  | guess(number: Int, label: Word)
  | peek(number: Int)
  | end_round(RetouchLimit)
  | finish

pub data Pick { label: Word, round: Int }

// An icon at one size, with each judge's pick.
pub data Showing { picture: Picture, picks: Map<Text, Pick> = Map() }

pub data Entry {
  number: Int,
  artist: Text,
  word: Word,
  labels: List<Word>,
  now: Showing,
  earlier: List<Showing> = [],
  untouched: Picture?,  // what its artist was given, for as long as they may change it
  peekers: List<Text> = [],
  status: Status = :in_play,
}

pub data Model {
  players: List<Text>,  // The first is the host.
  entries: List<Entry>,
  needed: Int,
  shares_labels: Bool,
  phase: Phase = :drawing,
  is_closed: Bool = false,
  round: Int = 1,
  limit: Int? = none,
}

// ## Moves

// Returns whether the move is allowed. If it isn't, nothing changes.
pub fn Model.play(edit self, who: Text, move: Move) -> Bool {
  is_open = @phase is not :finished and not @is_closed
  if move is :join and is_open and not @players.has(who) { @players.push(who) }
  if not @players.has(who) { return false }
  is_host = who == @players[0]
  match (move, @phase) {
    (:join, _) => {}
    (:set_closed(is_closed), _) if is_host and @phase is not :finished => @is_closed = is_closed
    (:draw(picture), :drawing | :retouching) => return @draw(who, picture)
    (:guess(number, label), :guessing) => return @guess(who, number, label)
    (:peek(number), :guessing) => return @peek(who, number)
    (:open_guessing, :drawing | :retouching) if is_host => return @open_guessing()
    (:end_round(limit), :guessing) if is_host => @end_round(limit)
    (:finish, :guessing | :retouching | :finished) if is_host => @close_easels(:finished)
    else => return false
  }

  true
}

fn Model.draw(edit self, who: Text, picture: Picture) -> Bool {
  at = @entries.find_where(entry => entry.artist == who) else return false
  given = copy @entries[at].untouched else return false
  if picture.side != given.side { return false }
  var changes = 0
  for square, is_black in picture.squares {
    if given.squares[square] != is_black { changes += 1 }
  }

  if @limit is some(limit) and changes > limit { return false }
  @entries[at].now.picture = picture
  true
}

fn Model.guess(edit self, who: Text, number: Int, label: Word) -> Bool {
  round = @round
  edit entry = @entries[number - 1]
  if not entry.may_guess(who, round) or not entry.labels.has(label) { return false }
  entry.now.picks[who] = Pick { label, round }
  true
}

fn Model.peek(edit self, who: Text, number: Int) -> Bool {
  if not @may_peek(who, @entries[number - 1]) { return false }
  @entries[number - 1].peekers.push(who)
  true
}

fn Model.open_guessing(edit self) -> Bool {
  if @phase is :drawing {
    if not @entries.any(entry => entry.now.picture.squares.has(true)) { return false }
    for edit entry in @entries {
      if not entry.now.picture.squares.has(true) { entry.status = :undrawn }
    }
  }

  @close_easels(:guessing)
  true
}

fn Model.close_easels(edit self, next: Phase) {
  for edit entry in @entries { entry.untouched = none }
  @phase = next
}

fn Model.end_round(edit self, limit: Int) {
  needed = @needed
  for edit entry in @entries {
    if entry.status is :in_play { entry.decide(needed) }
  }

  @round += 1
  @limit = limit
  @phase = :guessing
  if @entries.any(entry => entry.untouched is not none) { @phase = :retouching }
  if @entries.all(entry => entry.status is not :in_play) { @phase = :finished }
}

fn Entry.decide(edit self, needed: Int) {
  if @now.picks.size < needed { return }
  right = @now.votes_for(@word)
  wrong = @now.picks.size - right
  if right <= wrong {
    @status = :eliminated
  } else if [16, 12, 10, 8].first_where(side => side < @now.picture.side) is some(side) {
    @earlier.push(@now)
    @now = Showing { picture: @now.picture.shrunk_to(side) }
    @untouched = @now.picture
  } else {
    @status = :champion
  }
}

fn Entry.is_judge(self, who: Text) -> Bool {
  @status is :in_play and who != @artist and not @peekers.has(who)
}

fn Entry.may_guess(self, who: Text, round: Int) -> Bool {
  @is_judge(who) and not (@now.picks.get(who) is some(pick) and pick.round < round)
}

fn Model.may_peek(self, who: Text, entry: Entry) -> Bool {
  others = @players.count(player => player != who and entry.is_judge(player))
  entry.is_judge(who) and not @shares_labels and others >= @needed
}

fn Showing.votes_for(self, label: Word) -> Int { @picks.count((_, pick) => pick.label == label) }

// ## What a player sees

fn Model.is_public(self, entry: Entry) -> Bool {
  @phase is :finished or (entry.status is not :in_play and not @shares_labels)
}

fn Model.word_for(self, who: Text, entry: Entry) -> Word? {
  if who == entry.artist or entry.peekers.has(who) or @is_public(entry) { entry.word } else { none }
}

pub fn Model.cards(self, who: Text) -> List<Card> {
  @entries.filter(entry => @phase is :guessing and entry.status is :in_play).map(entry => Card {
    number: entry.number,
    picture: entry.now.picture,
    labels: entry.labels,
    guess_count: entry.now.picks.size,
    is_mine: who == entry.artist,
    answer: @word_for(who, entry),
    my_guess: entry.now.picks.get(who)?.label,
    may_guess: entry.may_guess(who, @round),
    may_peek: @may_peek(who, entry),
  })
}

// These are in the order of their numbers.
pub fn Model.stories(self, who: Text) -> List<Story> {
  if @phase is :drawing { return [] }
  @entries.map(entry => Story {
    number: entry.number,
    is_mine: who == entry.artist,
    status: entry.status,
    has_just_shrunk: entry.untouched is not none,
    side: entry.now.picture.side,
    guess_count: entry.now.picks.size,
    picture: entry.untouched else entry.now.picture,
    word: @word_for(who, entry),
    artist: if entry.status is :in_play and @phase is not :finished { none } else { entry.artist },
    stages: @showings_for(who, entry).map(showing => entry.stage(showing)),
  })
}

fn Model.showings_for(self, who: Text, entry: Entry) -> List<Showing> {
  if who != entry.artist and not @is_public(entry) { return [] }
  is_over = entry.status is not :in_play or @phase is :finished
  if is_over { entry.earlier + [entry.now] } else { entry.earlier }
}

fn Entry.stage(self, showing: Showing) -> Stage {
  tallies = @labels.map(label => Mistake { label, count: showing.votes_for(label) })
  mistakes = tallies.filter(it => it.label != @word and it.count > 0)
  Stage {
    picture: showing.picture,
    guesses: showing.picks.size,
    right: showing.votes_for(@word),
    mistakes: mistakes.sorted_by(it => (-it.count, it.label[..])),
  }
}

pub fn Model.points(self, who: Text) -> Int {
  var points = 0
  for entry in @entries {
    points += (entry.earlier + [entry.now]).count(it => it.picks.get(who)?.label == entry.word)
    if who == entry.artist { points += 3 * entry.earlier.size }
    if who == entry.artist and entry.status is :champion { points += 3 }
  }

  points
}
