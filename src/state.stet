// What the server saves, and the rules that it follows. Rows are held in memory, and each change is
// synced to a log on disk before the reply is sent.
import text_search
import unicode
import server/members
import server/saved_state
import server/store
import ../share/geography { Path, Stretch, Town, TownId }
import ./roles { Role }

// A form shows the message that follows each `where`.
pub type UserName = Text
  where not it.is_blank() and it.char_count() <= 100, "Enter a name of up to 100 characters."

pub data TownIndexes { name: store.Index<Text> }

pub TownIndexes is store.Indexes<TownId, Town> {
  fn add_keys(edit self, _id: TownId, town: Town) { @name.add_unique(name_key(town.name)) }
}

// Visitors often leave out the accents, so "Leon" and "León" are one town.
fn name_key(name: Str) -> Text { unicode.name_key(text_search.fold(name)) }

pub type State {
  // By user id. Show these to others, and not email addresses.
  pub names: store.Table<Text, UserName> = store.Table(),
  pub towns: store.Table<TownId, Town, store.InMemory, TownIndexes> = store.Table(),
  pub paths: store.Table<Stretch, Path> = store.Table(),
}

pub State is store.Tables

pub fn State.town_named(self, name: Str) -> TownId? {
  @towns.find(it => it.name, name_key(name))?.0
}

pub fn State.town_name(self, id: TownId) -> Text {
  @towns.get(id)?.name else panic("towns are never removed")
}

pub fn State.add_town(edit self, take town: Town) -> TownId {
  id = @towns.size() + 1  // Towns are never removed, so this is new.
  @towns.insert(id, town)
  id
}

pub const database = saved_state.Database<State>.new()

// Users sign in with an email address that they've shown is theirs. Their session is in a cookie.
pub const store_options: saved_state.Options = saved_state.Options {
  members: members.Options {
    token_transport: :cookie,
    names: :confirmed_emails,
    // So that an admin who leaves can be removed by another. Any admin can then demote or disable
    // the rest, so say that in your README.
    top_role: Role.admin.rank(),
  },
}

pub State is saved_state.Stored {
  keeps_members = true
  keeps_jobs = true
  staff_role = Role.volunteer.rank()  // The lowest rank for an export that takes `Staff`.

  // This runs after every change, whichever mutation, job or sign-up made it. If a rule is broken,
  // nothing is saved.
  fn rules(before: State, after: State, edit tx: saved_state.Tx) {
    State { names, towns, paths } = after

    only_own_name = names.all_changes(before.names, (member_id, _, _) => member_id == tx.user_id)
    tx.guard_rule(
      "only a volunteer can set someone else's name",
      only_own_name or tx.role >= Role.volunteer.rank(),
    )

    is_volunteer = tx.role >= Role.volunteer.rank()
    same_atlas = towns.all_changes(before.towns, (_, _, _) => false)
      and paths.all_changes(before.paths, (_, _, _) => false)
    tx.guard_rule("only a volunteer changes the towns and paths", is_volunteer or same_atlas)

    // A path that was also saved the other way round could count twice.
    joins_towns = paths.all_changes(before.paths, ((low, high), old_path, _) => {
      old_path is not none or (low < high and towns.has(low) and towns.has(high))
    })

    tx.guard_rule("a path joins two towns, and is saved once", joins_towns)

    towns_stay = towns.all_changes(before.towns, (_, _, town) => town is not none)
    tx.guard_rule("a town is never removed", towns_stay)
  }
}
