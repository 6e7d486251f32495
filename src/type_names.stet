// The names by which the hazard table knows each permit type.
import ./names { Name }

// Says that `name` stands for the type whose own name is `own_name`. They may be the same.
pub data Naming { name: Name, own_name: Name }

pub type TypeNames { pub readonly namings: List<Naming> = [], own_names: Map<Text, Name> = Map() }
  // No name stands for two types, or a permit with that name would count as both.
  claim every a in @namings {
    every b in @namings { not conflicts(a, b) }
  }

  // This saves a search of all the namings for each name.
  claim every key: Text { @own_names.get(key) == own_name_in(key, @namings) }

pub data NameTaken { earlier_type: Name }

spec fn conflicts(a: Naming, b: Naming) -> Bool {
  a.name.key == b.name.key and a.own_name.key != b.own_name.key
}

spec fn own_name_in(key: Str, namings: [Naming]) -> Name? {
  namings.first_where(naming => naming.name.key == key)?.own_name
}

pub fn TypeNames.new() -> TypeNames { TypeNames {} }

// Fails if the name already stands for another type.
pub fn TypeNames.add(edit self, naming: Naming) {
  claim fails == any earlier in old @namings { conflicts(earlier, naming) }
  claim @namings == if fails { old @namings } else { old @namings + [naming] }

  earlier_type = @own_names.get_or_insert(naming.name.key, naming.own_name)
  if earlier_type.key != naming.own_name.key { fail NameTaken { earlier_type } }
  @namings.push(naming)
}

// A name that the table doesn't have is a type of its own, which no task needs.
pub fn TypeNames.own_name(self, name: Name) -> Name { @own_names.get(name.key) else name }
