// A plain version of one game, written from SPEC.md and NOTES.md, for random_games.tests to compare
// the server with. It borrows only how a picture shrinks, which has a plain version of its own.
import ../share/picture { Picture }
import ../share/words { Word }
import ./game { Phase, RetouchLimit }
import ./guessing { Card, CoveredCard, Turn }
import ./icon { Status }
import ./results { Mistake, Stage, Story }

pub type Move =
  | join
  | set_closed(Bool)
  | draw(Picture)
  | another_word
  | open_guessing
  | guess(number: Int, label: Word)
  | peek(number: Int)
  | end_round(RetouchLimit)
  | finish

pub data Pick { label: Word, round: Int }

// An icon at one size, with each judge's pick. It has a panel only with fresh eyes.
pub data Showing { picture: Picture, picks: Map<Text, Pick> = Map(), panel: List<Text> = [] }

pub data Entry {
  number: Int,
  artist: Text,
  word: Word,
  old_word: Word? = none,
  labels: List<Word>,
  now: Showing,
  earlier: List<Showing> = [],
  untouched: Picture?,  // what its artist was given, for as long as they may change it
  peekers: List<Text> = [],
  status: Status = :in_play,
}

pub data Model {
  players: List<Text>,  // The first is the host.
  words: List<Word>,
  entries: List<Entry>,
  needed: Int,
  shares_labels: Bool,
  has_fresh_eyes: Bool,
  phase: Phase = :drawing,
  is_closed: Bool = false,
  round: Int = 1,
  limit: Int? = none,
}

// ## Moves

// Returns whether the move is allowed. If it isn't, nothing changes.
pub fn Model.play(edit self, who: Text, move: Move) -> Bool {
  is_open = @phase is not :finished and not @is_closed
  if move is :join and is_open and not @players.has(who) { @players.push(who) }
  if not @players.has(who) { return false }
  is_host = who == @players[0]
  match (move, @phase) {
    (:join, _) => {}
    (:set_closed(is_closed), _) if is_host and @phase is not :finished => @is_closed = is_closed
    (:draw(picture), :drawing | :retouching) => return @draw(who, picture)
    (:another_word, :drawing) => return @may_change_word(who) and not @spare_words().is_empty()
    (:guess(number, label), :guessing) => return @guess(who, number, label)
    (:peek(number), :guessing) => return @peek(who, number)
    (:open_guessing, :drawing | :retouching) if is_host => return @open_guessing()
    (:end_round(limit), :guessing) if is_host => @end_round(limit)
    (:finish, :guessing | :retouching | :finished) if is_host => @close_easels(:finished)
    else => return false
  }

  true
}

fn Model.draw(edit self, who: Text, picture: Picture) -> Bool {
  at = @entries.find_where(entry => entry.artist == who) else return false
  given = copy @entries[at].untouched else return false
  if picture.side != given.side { return false }
  var changes = 0
  for square, is_black in picture.squares {
    if given.squares[square] != is_black { changes += 1 }
  }

  if @limit is some(limit) and changes > limit { return false }
  @entries[at].now.picture = picture
  true
}

fn Model.guess(edit self, who: Text, number: Int, label: Word) -> Bool {
  entry = copy @entries[number - 1]
  if not @may_guess(who, entry) or not entry.labels.has(label) { return false }
  @entries[number - 1].now.picks[who] = Pick { label, round: @round }
  true
}

fn Model.peek(edit self, who: Text, number: Int) -> Bool {
  if not @may_peek(who, @entries[number - 1]) { return false }
  @entries[number - 1].peekers.push(who)
  true
}

fn Model.open_guessing(edit self) -> Bool {
  if @phase is :drawing {
    if not @entries.any(entry => entry.now.picture.squares.has(true)) { return false }
    for edit entry in @entries {
      if not entry.now.picture.squares.has(true) { entry.status = :undrawn }
    }
  }

  @close_easels(:guessing)
  true
}

fn Model.close_easels(edit self, next: Phase) {
  for edit entry in @entries { entry.untouched = none }
  @phase = next
}

fn Model.end_round(edit self, limit: Int) {
  needed = @needed
  for edit entry in @entries {
    if entry.status is :in_play { entry.decide(needed) }
  }

  @round += 1
  @limit = limit
  @phase = :guessing
  if @entries.any(entry => entry.untouched is not none) { @phase = :retouching }
  if @entries.all(entry => entry.status is not :in_play) { @phase = :finished }
}

fn Entry.decide(edit self, needed: Int) {
  if @now.picks.size < needed { return }
  right = @now.votes_for(@word)
  wrong = @now.picks.size - right
  if right <= wrong {
    @status = :eliminated
  } else if [16, 12, 10, 8].first_where(side => side < @now.picture.side) is some(side) {
    @earlier.push(@now)
    @now = Showing { picture: @now.picture.shrunk_to(side) }
    @untouched = @now.picture
  } else {
    @status = :champion
  }
}

fn Entry.is_judge(self, who: Text) -> Bool {
  @status is :in_play and who != @artist and not @peekers.has(who)
}

fn Model.guess_stands(self, who: Text, entry: Entry) -> Bool {
  entry.now.picks.get(who) is some(pick) and pick.round < @round
}

fn Model.may_guess(self, who: Text, entry: Entry) -> Bool {
  if @has_fresh_eyes and not entry.now.panel.has(who) { return false }
  entry.is_judge(who) and not @guess_stands(who, entry)
}

fn Model.may_peek(self, who: Text, entry: Entry) -> Bool {
  others = @players.count(player => player != who and entry.is_judge(player))
  has_guessed = entry.showings().any(showing => showing.picks.has(who))
  entry.is_judge(who)
    and not @shares_labels
    and if @has_fresh_eyes { has_guessed } else { others >= @needed }
}

fn Showing.votes_for(self, label: Word) -> Int { @picks.count((_, pick) => pick.label == label) }

fn Entry.showings(self) -> List<Showing> { @earlier + [@now] }

// ## Another word

pub fn Model.may_change_word(self, who: Text) -> Bool {
  @phase is :drawing and @entries.any(entry => entry.artist == who and entry.old_word is none)
}

fn Model.spare_words(self) -> List<Word> {
  @words.filter(word => not @entries.any(entry => entry.word == word or entry.old_word == word))
}

// The word is random, so once it's allowed, the model is told what it is and what each icon's
// labels are now. It checks that they're a fair choice.
pub fn Model.change_word(edit self, who: Text, word: Word, labels: [List<Word>]) {
  expect @spare_words().has(word)
  for at, edit entry in @entries {
    entry.labels = labels[at]
    if entry.artist != who { continue }
    entry.old_word = entry.word
    entry.word = word
    entry.now.picture = Picture.blank(entry.now.picture.side)
  }

  for entry in @entries {
    expect entry.labels.has(entry.word) and entry.labels.all(label => @words.has(label))
    expect Set.of(entry.labels).size == 4 and entry.labels == entry.labels.sorted()
  }

  expect @shares_labels or Set.of(labels.flat_map(it => copy it)).size == 4 * @entries.size
}

// ## Panels

fn Entry.is_fresh(self, who: Text) -> Bool {
  who != @artist and not @showings().any(showing => showing.panel.has(who))
}

fn Model.fresh_to(self, entry: Entry) -> List<Text> { @players.filter(who => entry.is_fresh(who)) }

fn Entry.later_sizes(self) -> Int { [16, 12, 10, 8].count(side => side < @now.picture.side) }

// How many join an icon's panel as the guessing opens.
fn Model.judges_joining(self, entry: Entry) -> Int {
  if not @has_fresh_eyes or entry.status is not :in_play { return 0 }
  fresh = @fresh_to(entry).size
  if entry.now.panel.is_empty() { return fresh / (entry.later_sizes() + 1) }
  var stand_ins = 0
  for _ in entry.now.picks.size..@needed {
    if fresh - stand_ins - 1 >= @needed * entry.later_sizes() { stand_ins += 1 }
  }

  stand_ins
}

fn Model.icons_to_judge(self, who: Text) -> Int { @entries.count(entry => @may_guess(who, entry)) }

// Panels are random, so as the guessing opens, the model is told who has joined each icon's. It
// checks that they're a fair choice.
pub fn Model.appoint(edit self, newcomers: [List<Text>]) {
  for at, joining in newcomers {
    expect joining.size == @judges_joining(@entries[at])
    expect joining.all(who => @fresh_to(@entries[at]).has(who))
    @entries[at].now.panel.extend(joining)
  }

  for at, joining in newcomers {
    for who in joining {
      for other in @fresh_to(@entries[at]) {
        expect @icons_to_judge(who) < @icons_to_judge(other) + 2
      }
    }
  }

  loads = @players.map(who => @icons_to_judge(who)).sorted()
  if @round == 1 { expect loads[loads.size - 1] < loads[0] + 2 }
}

pub fn Model.has_enough_fresh_players(self) -> Bool {
  @entries.all(entry => {
    entry.status is not :in_play or @fresh_to(entry).size >= @needed * entry.later_sizes()
  })
}

// ## What a player sees

fn Model.is_covered(self, who: Text, entry: Entry) -> Bool {
  @has_fresh_eyes and entry.is_fresh(who) and entry.status is :in_play and @phase is not :finished
}

fn Model.turn(self, who: Text, entry: Entry) -> Turn? {
  if entry.earlier.first_where(showing => showing.panel.has(who)) is some(showing) {
    return :larger_size(showing.picture.side)
  }

  if not entry.now.panel.has(who) { return none }
  if @guess_stands(who, entry) { :earlier_round } else { :this_round }
}

fn Model.up_for_guessing(self) -> List<Entry> {
  @entries.filter(entry => @phase is :guessing and entry.status is :in_play)
}

// The guesses that a player has made at the icons' present sizes, and those that they still may.
pub fn Model.guesses_made_and_left(self, who: Text) -> (Int, Int) {
  made = @up_for_guessing().count(entry => entry.now.picks.has(who))
  (made, @up_for_guessing().count(entry => @may_guess(who, entry) and not entry.now.picks.has(who)))
}

pub fn Model.covered_cards(self, who: Text) -> List<CoveredCard> {
  @up_for_guessing().filter(entry => @is_covered(who, entry)).map(entry => CoveredCard {
    number: entry.number,
    side: entry.now.picture.side,
    guess_count: entry.now.picks.size,
  })
}

fn Model.is_public(self, entry: Entry) -> Bool {
  @phase is :finished or (entry.status is not :in_play and not @shares_labels)
}

fn Model.word_for(self, who: Text, entry: Entry) -> Word? {
  if who == entry.artist or entry.peekers.has(who) or @is_public(entry) { entry.word } else { none }
}

pub fn Model.cards(self, who: Text) -> List<Card> {
  @up_for_guessing().filter(entry => not @is_covered(who, entry)).map(entry => Card {
    number: entry.number,
    picture: entry.now.picture,
    labels: entry.labels,
    guess_count: entry.now.picks.size,
    is_mine: who == entry.artist,
    answer: @word_for(who, entry),
    my_guess: entry.now.picks.get(who)?.label,
    may_guess: @may_guess(who, entry),
    may_peek: @may_peek(who, entry),
    turn: @turn(who, entry),
  })
}

// These are in the order of their numbers.
pub fn Model.stories(self, who: Text) -> List<Story> {
  if @phase is :drawing { return [] }
  @entries.map(entry => Story {
    number: entry.number,
    is_mine: who == entry.artist,
    status: entry.status,
    has_just_shrunk: entry.untouched is not none,
    side: entry.now.picture.side,
    guess_count: entry.now.picks.size,
    picture: if @is_covered(who, entry) { none } else { entry.untouched else entry.now.picture },
    word: @word_for(who, entry),
    artist: if entry.status is :in_play and @phase is not :finished { none } else { entry.artist },
    stages: @showings_for(who, entry).map(showing => entry.stage(showing)),
  })
}

fn Model.showings_for(self, who: Text, entry: Entry) -> List<Showing> {
  if who != entry.artist and not @is_public(entry) { return [] }
  is_over = entry.status is not :in_play or @phase is :finished
  if is_over { entry.showings() } else { entry.earlier }
}

fn Entry.stage(self, showing: Showing) -> Stage {
  tallies = @labels.map(label => Mistake { label, count: showing.votes_for(label) })
  mistakes = tallies.filter(it => it.label != @word and it.count > 0)
  Stage {
    picture: showing.picture,
    guesses: showing.picks.size,
    right: showing.votes_for(@word),
    mistakes: mistakes.sorted_by(it => (-it.count, it.label[..])),
  }
}

pub fn Model.points(self, who: Text) -> Int {
  var points = 0
  for entry in @entries {
    points += entry.showings().count(it => it.picks.get(who)?.label == entry.word)
    if who == entry.artist { points += 3 * entry.earlier.size }
    if who == entry.artist and entry.status is :champion { points += 3 }
  }

  points
}
