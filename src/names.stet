// People's names. A name is all that a member is shown of an opponent, so no change may give two
// seated members the same one.
import calls
import text_search
import unicode
import ./account
import ./state { State, UserName, name_key }

pub fn set_for_new_account(edit db: State, id: Str, name: UserName) {
  if db.seats.has(id) { panic("a new account has no seat") }
  db.names.insert(id, name)
}

// Two who already share a name may keep it, however it's spelled.
pub fn set(edit db: State, id: Str, name: UserName) {
  is_same = db.names.get(id) is some(old_name) and name_key(old_name) == name_key(name)
  if db.seats.has(id) and not is_same { check_free(db, id, name) }
  db.names.put(id, name)
}

// Fails if someone else has a seat and this name.
pub fn check_free(db: State, id: Str, name: Str) {
  holder_id = other_holder(db, id, name) else return
  taken = account.name_of(db, holder_id)
  fail calls.invalid("“{taken}” already has a seat, and two members can't have the same name.")
}

fn other_holder(db: State, id: Str, name: Str) -> Text? {
  key = name_key(name)
  db.seats.all().keys().first_where(other_id => {
    other_id != id and db.names.get(other_id) is some(other_name) and name_key(other_name) == key
  })
}

// The ids of the seated members who share a name with another, as they may in older data.
pub fn namesakes(db: State) -> Set<Text> {
  var ids_by_key = Map<Text, List<Text>>()
  for id in db.seats.all().keys() {
    ids_by_key.get_or_insert(name_key(account.name_of(db, id)), []).push(id)
  }

  Set.of(ids_by_key.values().filter(ids => ids.size > 1).flat_map(ids => copy ids))
}

// ## Searching

// Returns the people whose names have what was typed. Only the first few are listed, so anyone
// whose whole name it is comes first. The rest keep their order.
pub fn search<T: Copy>(people: [T], typed: Str, name_of: fn(T) -> Text) -> List<T> {
  claim every person in result { people.has(person) }
  claim every person in people {
    if name_key(name_of(person)) == name_key(typed) {
      result.has(person) and name_key(name_of(result[0])) == name_key(typed)
    }
  }

  (key, wanted) = (name_key(typed), searchable(typed))
  whole = people.filter(it => name_key(name_of(it)) == key)
  partial = people.filter(it => {
    searchable(name_of(it)).contains(wanted) and name_key(name_of(it)) != key
  })

  whole + partial
}

// Drops capitals and accents, and only then extra spaces, since a stray accent can part two spaces.
fn searchable(text: Str) -> Text { unicode.words(text_search.fold(text)).join(" ") }
