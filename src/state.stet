// What the server saves, and the rules that it follows. Rows are held in memory, and each change is
// synced to a log on disk before the reply is sent.
import server/members
import server/saved_state
import server/store
import ../share/figure { Figure }
import ../share/paper { Point, SheetSize }
import ../share/scoring { Score }
import ./matching
import ./roles { Role }
import ./spelling

// A form shows the message that follows each `where`.
pub type UserName = Text
  where not it.is_blank() and it.char_count() <= 100, "Enter a name of up to 100 characters."

pub type Title = Text
  where not it.is_blank() and it.char_count() <= 60, "Enter a title of up to 60 characters."

pub type Notes = Text where it.char_count() <= 1_000, "Keep the notes to 1,000 characters."

pub data Challenge {
  author_id: Text,
  title: Title,
  notes: Notes,
  figure: Figure,
  posted_at: Moment,
}

pub type Remark = Text where it.char_count() <= 280, "Keep that to 280 characters."

// The challenge's id, and the plate's number in it.
pub type PlateKey = (Text, Int)

// An entry in a challenge. The score is saved so that the standings needn't work it out again.
// Its sources are saved in three fields, which other code reads through `sources`.
pub data Plate {
  maker_id: Text,
  positions: List<Point>,
  score: Score,
  entered_at: Moment,
  started_from: Int? = none,     // the plate that its maker says they borrowed
  tried_from: PlateKey? = none,  // the one that they tried from another challenge
  matches: List<Int> = [],       // those that the server found it to be like
  caption: Remark = "",
  is_withdrawn: Bool = false,
}

// Every plate that this one credits, in the order that they're shown. `id` is its own challenge's.
pub fn Plate.sources(self, id: Str) -> List<PlateKey> {
  claim every key: PlateKey { result.has(key) == @has_source(id, key) }

  named = @named_sources(id)
  named + @matches.map(number => (Text(id), number)).filter(key => not named.has(key))
}

// Those of its sources that its maker named, by borrowing or trying them. It matches the rest.
pub fn Plate.named_sources(self, id: Str) -> List<PlateKey> {
  var named = List<PlateKey>()
  if @tried_from is some(key) { named.push(key) }
  if @started_from is some(number) { named.push((id, number)) }
  named
}

pub data Numbered { number: Int, plate: Plate }

// A successful test fold.
pub data Fold { folder_id: Text, sheet: SheetSize, note: Remark, recorded_at: Moment }

// The plate's key, and then the id of the member who folded it.
pub type FoldKey = (Text, Int, Text)

// Every member may see all of these rows, so none is private.
pub type State {
  // By user id. Show these to others, and not email addresses.
  pub names: store.Table<Text, UserName, store.InMemory, NameIndexes> = store.Table(),
  pub challenges: store.Table<Text, Challenge> = store.Table(),  // by id
  pub plates: store.Table<PlateKey, Plate> = store.Table(),
  pub folds: store.Table<FoldKey, Fold> = store.Table(),
}

pub State is store.Tables

// It isn't unique, since earlier releases let members share a name, and those names stay.
pub data NameIndexes { spelling: store.Index<Text> }

pub NameIndexes is store.Indexes<Text, UserName> {
  fn add_keys(edit self, _member_id: Text, name: UserName) { @spelling.add(spelling.of(name)) }
}

pub fn State.is_name_taken(self, name: Str, member_id: Str) -> Bool {
  claim result == any other_id: Text {
    other_id != member_id
      and @names.row(other_id) is some(other)
      and spelling.of(other) == spelling.of(name)
  }

  @names.all_with_key(it => it.spelling, spelling.of(name)).keys().any(id => id != member_id)
}

pub fn State.is_locked(self, challenge_id: Str) -> Bool { @plates.count_under(challenge_id) > 0 }

// A challenge's plates, in the order of entry.
pub fn State.plates_of(self, challenge_id: Str) -> List<Numbered> {
  claim @are_saved(challenge_id, result)
  claim every number: Int {
    if @plates.row((challenge_id, number)) is not none {
      any it in result { it.number == number }
    }
  }

  claim is_by_number(result)

  @plates.all().under(challenge_id).keys().map(key => Numbered {
    number: key.1,
    plate: @plates.get(key) else panic("its key has just been listed"),
  })
}

pub const database = saved_state.Database<State>.new()

// Users sign in with an email address that they've shown is theirs. Their session is in a cookie.
pub const store_options: saved_state.Options = saved_state.Options {
  members: members.Options {
    token_transport: :cookie,
    names: :confirmed_emails,
    // So that an admin who leaves can be removed by another. Any admin can then demote or disable
    // the rest.
    top_role: Role.admin.rank(),
  },
}

pub State is saved_state.Stored {
  keeps_members = true
  keeps_jobs = true
  staff_role = Role.staff.rank()  // The lowest rank for an export that takes `Staff`.

  // This runs after every change, whichever mutation, job or sign-up made it. If a rule is broken,
  // nothing is saved.
  fn rules(before: State, after: State, edit tx: saved_state.Tx) {
    // A new table won't compile until it's listed here. Give it a rule, or write `name: _`.
    State { names, challenges, plates, folds } = after

    only_own_name = names.all_changes(before.names, (member_id, _, _) => member_id == tx.user_id)
    tx.guard_rule(
      "only staff can set someone else's name",
      only_own_name or tx.role >= Role.staff.rank(),
    )

    kept_names = tx.keeps_rule(
      "nobody takes a name that's invisible or another member's",
      names.all_changes(before.names, (member_id, was, now) => {
        name = now else return true
        was == name or (spelling.of(name) != "" and not after.is_name_taken(name, member_id))
      }),
    )
    proved require kept_names

    kept_direction = tx.keeps_rule(
      "nobody takes a name with a mark that sets the direction of text",
      names.all_changes(before.names, (_, was, now) => {
        name = now else return true
        was == name or not spelling.has_direction_mark(name)
      }),
    )
    proved require kept_direction

    kept_authors = tx.keeps_rule(
      "nobody posts a challenge in another's name",
      challenges.all_new_values(before.challenges, it => it.author_id, id => id == tx.user_id),
    )
    proved require kept_authors

    kept_own_challenges = tx.keeps_rule(
      "only its author changes a challenge, though staff may delete it",
      challenges.all_changes(before.challenges, (_, was, now) => {
        was is none
          or was?.author_id == tx.user_id
          or (now is none and tx.role >= Role.staff.rank())
      }),
    )
    proved require kept_own_challenges

    kept_locks = tx.keeps_rule(
      "a challenge that has a plate keeps its figure, and isn't deleted",
      challenges.all_changes(before.challenges, (id, was, now) => {
        plates.count_under(id) == 0 or was is none or now?.figure == was?.figure
      }),
    )
    proved require kept_locks

    kept_own_plates = tx.keeps_rule(
      "nobody enters or alters someone else's plate",
      plates.all_old_rows(before.plates, plate => plate.maker_id == tx.user_id)
        and plates.all_new_values(before.plates, plate => plate.maker_id, id => id == tx.user_id),
    )
    proved require kept_own_plates

    kept_entries = tx.keeps_rule(
      "a plate stays as it was entered, apart from its caption and its withdrawal",
      plates.all_changes(before.plates, (_, was, now) => {
        entered = was else return true
        now is some(plate)
          and plate == Plate { ..entered, caption: plate.caption, is_withdrawn: plate.is_withdrawn }
      }),
    )
    proved require kept_entries

    kept_order = tx.keeps_rule(
      "plates are numbered and dated as they arrive",
      plates.all_changes(before.plates, ((id, number), was, now) => {
        was is not none
          or (number == before.plates.count_under(id) + 1 and now?.entered_at == tx.now)
      }),
    )
    proved require kept_order

    kept_matches = tx.keeps_rule(
      "a new plate credits the earlier ones that it's like",
      plates.all_changes(before.plates, ((id, _), was, now) => {
        (none, some(plate)) = (was, now) else return true
        plate.matches == matching.plates_like(before, id, plate.positions, plate.score)
      }),
    )
    proved require kept_matches

    // That rule and `plates.enter` both call `plates_like`, so this says the same without it.
    if not tx.skips_proof {
      proved require every key: PlateKey {
        if before.plates.row(key) is none and plates.row(key) is some(plate) {
          matching.are_matches(before, plate.matches, key.0, plate.positions)
            and matching.loses_no_credit(before, plate.matches, key.0, plate.positions, plate.score)
        }
      }
    }

    kept_tries = tx.keeps_rule(
      "a new plate can only be tried from an earlier one of another challenge",
      plates.all_changes(before.plates, ((id, _), was, now) => {
        (none, some(plate)) = (was, now) else return true
        source = plate.tried_from else return true
        source.0 != id and before.plates.has(source)
      }),
    )
    proved require kept_tries

    kept_sources = tx.keeps_rule(
      "a new plate can only credit earlier ones",
      plates.all_changes(before.plates, ((id, _), was, now) => {
        (none, some(plate)) = (was, now) else return true
        plate.sources(id).all(source => before.plates.has(source))
      }),
    )
    proved require kept_sources

    // A credit to a plate that isn't there would stop the standings from loading.
    if not tx.skips_proof {
      proved require if before.has_every_source() { after.has_every_source() }
    }

    kept_folds = tx.keeps_rule(
      "a test fold is of a plate that exists, and only its folder records or removes it",
      folds.all_changes(before.folds, ((id, number, folder_id), _, now) => {
        folder_id == tx.user_id
          and (now is none or (now?.folder_id == folder_id and plates.has((id, number))))
      }),
    )
    proved require kept_folds
  }

  // These are about all the rows, so a release also tests them on the data that it starts with.
  fn invariants(before: State, after: State, edit checks: saved_state.Checks) {
    kept_scores = checks.keeps_rule(
      "a plate's score is worked out from its positions",
      after.plates.all_changes(before.plates, ((id, _), was, now) => {
        plate = now else return true
        if was?.positions == plate.positions and was?.score == plate.score { return true }
        after.challenges.get(id) is some(challenge)
          and scoring.fits(challenge.figure, plate.positions)
          and plate.score == scoring.score_of(challenge.figure, plate.positions)
      }),
    )
    proved require kept_scores
  }
}

pub proof fn a_new_state_has_every_source() { claim State {}.has_every_source() }

// ## What the claims mean

pub spec fn Plate.has_source(self, id: Str, source: PlateKey) -> Bool {
  @tried_from == source
    or (source.0 == id and (@started_from == source.1 or @matches.has(source.1)))
}

pub spec fn State.has_sources_of(self, id: Str, plate: Plate) -> Bool {
  every source: PlateKey {
    if plate.has_source(id, source) { @plates.row(source) is not none }
  }
}

// A credit may name its source's challenge, so that has to be there too.
pub spec fn State.has_every_source(self) -> Bool {
  every key: PlateKey {
    if @plates.row(key) is some(plate) {
      @challenges.row(key.0) is not none and @has_sources_of(key.0, plate)
    }
  }
}

pub spec fn is_by_number(listed: [Numbered]) -> Bool {
  every later in 0..listed.size {
    every earlier in 0..later { listed[earlier].number < listed[later].number }
  }
}

spec fn State.are_saved(self, challenge_id: Str, listed: [Numbered]) -> Bool {
  every it in listed {
    identical(@plates.row((challenge_id, it.number)), some(it.plate))
  }
}
