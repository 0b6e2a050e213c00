// What the server saves. Rows are held in memory, and each change is synced to a log on disk before
// the reply is sent.
part rules
part rules/answers
part rules/atlas
part rules/certificates
part rules/credentials
part rules/desk
part rules/merges
part rules/names
part rules/register
part rules/rulings

import text_search
import time { Date }
import unicode
import server/members
import server/private_rows { Private }
import server/saved_state
import server/store
import ../share/certificate { Break, Certificate, Extent }
import ../share/credential { Event, EventKind, Stage, Stamp, Title }
import ../share/geography { Km, Path, Stretch, Town, TownId }
import ../share/route { Step }
import ../share/testimony { Note, Reply }
import ../share/walk { Ruling, Walk }
import ./duplicates { Duplicates, in_kept_towns, kept_town }
import ./network { Network }
import ./rebuild
import ./roles { Role }
import ./stamp_order { StampOrder }
import ./visible_text { as_seen, looks_blank }

// A form shows the message that follows each `where`.
pub type UserName = Text
  where not it.is_blank() and it.char_count() <= 100, "Enter a name of up to 100 characters."

pub data TownIndexes { name: store.Index<Text> }

pub TownIndexes is store.Indexes<TownId, Town> {
  // Saved towns may share a key, so a rule keeps new names apart.
  fn add_keys(edit self, _id: TownId, town: Town) { @name.add(name_key(town.name)) }
}

// Visitors often leave out the accents, so "Leon" and "León" are one town.
fn name_key(name: Str) -> Text { unicode.name_key(text_search.fold(as_seen(name))) }

// A certificate, and the walk as it was then, which later changes to the paths don't touch.
pub data Grant { certificate: Certificate, walk: Walk }

// `revision` goes up with each change.
pub data Credential {
  title: Title,
  stamps: List<Stamp> = [],
  order: StampOrder = StampOrder {},
  stage: Stage = :draft,
  rulings: List<Ruling> = [],
  history: List<Event> = [],
  grant: Grant? = none,
  revision: Int = 1,
} where (stage is :certified) == (grant is not none)

pub fn Credential.record(edit self, kind: EventKind, by: Str, at: Moment) {
  @stage = kind.leads_to()
  @history.push(Event { kind, by, at })
}

pub fn Credential.certified(take self, take grant: Grant) -> Credential {
  event = Event { kind: :granted, by: grant.certificate.by, at: grant.certificate.at }
  Credential { ..self, stage: :certified, history: copy @history + [event], grant }
}

pub fn Credential.walk(self, network: Network, duplicates: Duplicates) -> Walk {
  @grant?.walk else rebuilt(in_kept_towns(@stamps, duplicates), @rulings, network)
}

// A certified walk's stamps stay in the towns that they counted for when it was granted.
pub fn Credential.shown_stamps(self, duplicates: Duplicates) -> List<Stamp> {
  grant = @grant else return in_kept_towns(@stamps, duplicates)

  // Each stamp gave one leg, in order of date.
  towns = grant.walk.days.flat_map(day => day.legs.map(leg => leg.to.town))
  var shown = copy @stamps
  for i, at in List.filled_by(shown.size, at => at).sorted_by(at => @stamps[at].date) {
    shown[at].town = towns[i]
  }

  shown
}

fn rebuilt(stamps: [Stamp], rulings: [Ruling], network: Network) -> Walk {
  claim result.days == rebuild.days_of(network, stamps) and result.rulings == rulings
  claim result.is_in_order()

  Walk { days: rebuild.days_of(network, stamps), rulings }
}

pub data CredentialIndexes { owner: store.Index<Text>, stage: store.Index<Text> }

pub CredentialIndexes is store.Indexes<Text, Private<Credential>> {
  fn add_keys(edit self, _id: Text, stored: Private<Credential>) {
    @owner.add(stored.owner)
    @stage.add(stored.read_for_index(@stage).stage.name)
  }
}

pub type HostelName = Text
  where not it.is_blank() and it.char_count() <= 80, "Name the hostel, in up to 80 characters."

// A keeper's appointment to one town.
pub data Post { hostel: HostelName }

pub data PostIndexes { town: store.Index<TownId> }

pub PostIndexes is store.Indexes<(Text, TownId), Post> {
  fn add_keys(edit self, key: (Text, TownId), _post: Post) { @town.add(key.1) }
}

// The walker's id, the town, the date and the keeper's id. An answer isn't kept with a credential,
// so a walker can't be rid of one by typing the same stamp afresh, or by starting again.
pub type AnswerKey = (Text, TownId, Date, Text)

// The same keeper's answer about the same walker and date, in another town.
pub fn in_town(key: AnswerKey, town: TownId) -> AnswerKey { (key.0, town, key.2, key.3) }

pub data Answer { hostel: HostelName, reply: Reply, note: Note }

pub type Towns = store.Table<TownId, Town, store.InMemory, TownIndexes>
pub type Credentials = store.Table<Text, Private<Credential>, store.InMemory, CredentialIndexes>
pub type Paths = store.Table<Stretch, Path>
pub type Keepers = store.Table<(Text, TownId), Post, store.InMemory, PostIndexes>
pub type Answers = store.Table<AnswerKey, Answer>

pub type State {
  // By user id. Show these to others, and not email addresses.
  pub names: store.Table<Text, UserName> = store.Table(),
  pub towns: store.Table<TownId, Town, store.InMemory, TownIndexes> = store.Table(),
  pub paths: store.Table<Stretch, Path> = store.Table(),

  // A duplicate keeps its row in `towns`, so that its name stays taken, and for certified walks.
  pub duplicates: store.Table<TownId, TownId> = store.Table(),

  // By user id and town.
  pub keepers: store.Table<(Text, TownId), Post, store.InMemory, PostIndexes> = store.Table(),

  pub answers: store.Table<AnswerKey, Answer> = store.Table(),

  // These say where someone slept, so they're private.
  pub credentials: store.Table<Text, Private<Credential>, store.InMemory, CredentialIndexes> =
    store.Table(),
  pub certificates_granted: Int = 0,
}

pub State is store.Tables

pub fn State.name_of(self, user_id: Str) -> Text { @names.get(user_id) else "" }

pub fn State.towns_named(self, name: Str) -> List<TownId> {
  @towns.all_with_key(it => it.name, name_key(name)).keys()
}

pub fn State.town_name(self, id: TownId) -> Text {
  @towns.get(id)?.name else panic("towns are never removed")
}

pub fn State.kept_town(self, id: TownId) -> TownId { kept_town(@duplicates, id) }

pub fn State.add_town(edit self, take town: Town) -> TownId {
  id = @towns.size() + 1  // Towns are never removed, so this is new.
  @towns.insert(id, town)
  id
}

// A town's keepers, apart from the walker, who can't vouch for their own stay.
pub fn State.keepers_to_ask(self, walker_id: Str, town: TownId) -> List<Text> {
  @keepers.all_with_key(it => it.town, town).map(row => row.key().0).filter(id => id != walker_id)
}

pub fn State.network(self) -> Network { network_from(@paths) }

// It takes only the paths, so that a proof can tell that no other change alters the result.
pub fn network_from(paths: Paths) -> Network {
  // The search is given each saved path, both ways and at its saved length, and nothing else.
  claim every step: Step {
    result.has(step)
      == (paths.row((step.from, step.to))?.length == step.length
        or paths.row((step.to, step.from))?.length == step.length)
  }

  var network = Network()
  for row in paths.all() { network.add(row.key().0, row.key().1, row.value().length) }
  network
}

// Members are saved beside the State. A mutation has them in `tx`, and a query asks `database`.
pub fn is_disabled(everyone: members.Members, user_id: Str) -> Bool {
  everyone.get(user_id)?.disabled == true
}

pub const database = saved_state.Database<State>.new()

// Users sign in with an email address that they've shown is theirs. Their session is in a cookie.
pub const store_options: saved_state.Options = saved_state.Options {
  members: members.Options {
    token_transport: :cookie,
    names: :confirmed_emails,
    // Any admin can demote or disable the rest, so that one who leaves can be removed.
    top_role: Role.admin.rank(),
  },
}
