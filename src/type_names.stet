// The names by which the hazard table knows each permit type.
import ./names { Name }

// Says that `name` stands for the type whose own name is `own_name`. They may be the same.
pub data Naming { name: Name, own_name: Name }

// Each name's key leads to one type, so no permit can count as two.
pub type TypeNames { pub readonly own_names: Map<Text, Name> = Map() }

pub data NameTaken { earlier_type: Name }

// True if the name stands for that type, however the type's own name was spelled in its row.
pub spec fn TypeNames.has(self, naming: Naming) -> Bool {
  @own_names.get(naming.name.key) is some(own_name) and own_name.key == naming.own_name.key
}

// True if something typed as `name` is of this type. The rule is written apart from the code.
pub spec fn TypeNames.means(self, name: Name, permit_type: Name) -> Bool {
  @has(Naming { name, own_name: permit_type })
    or (not @own_names.has(name.key) and name.key == permit_type.key)
}

pub fn TypeNames.new() -> TypeNames { TypeNames {} }

// Fails if the name already stands for another type.
pub fn TypeNames.add(edit self, naming: Naming) {
  spec earlier = (old @own_names).get(naming.name.key)
  claim fails == (earlier is some(taken) and taken.key != naming.own_name.key)
  claim @own_names.get(naming.name.key) == (earlier else naming.own_name)
  claim every key: Text {
    key == naming.name.key or @own_names.get(key) == (old @own_names).get(key)
  }

  earlier_type = @own_names.get_or_insert(naming.name.key, naming.own_name)
  if earlier_type.key != naming.own_name.key { fail NameTaken { earlier_type } }
}

// A name that the table doesn't have is a type of its own, which no task needs.
pub fn TypeNames.own_name(self, name: Name) -> Name { @own_names.get(name.key) else name }
