// The names by which the hazard table knows each permit type.
import ./names { Name }

// A type as one row of the table writes it, such as "Hot Work = HW = Hot Works".
pub data PermitType { own_name: Name, other_names: List<Name> }

// Each name's key leads to one type, so no permit can count as two. An own name is among the keys,
// so that it can't be given to another type.
pub type TypeNames { pub readonly own_names: Map<Text, Name> = Map() }

pub data NameTaken { name: Name, earlier_type: Name }

pub spec fn PermitType.has_key(self, key: Str) -> Bool {
  @own_name.key == key or any name in @other_names { name.key == key }
}

// True if all of the type's names stand for it.
pub spec fn TypeNames.has(self, permit_type: PermitType) -> Bool {
  @stands_for(permit_type.own_name, permit_type.own_name)
    and every name in permit_type.other_names { @stands_for(name, permit_type.own_name) }
}

// True if the name stands for that type, however the type's own name was spelled in its row.
spec fn TypeNames.stands_for(self, name: Name, own_name: Name) -> Bool {
  @own_names.get(name.key) is some(known) and known.key == own_name.key
}

// True if the name stands for some other type than that one.
spec fn TypeNames.is_taken(self, name: Name, own_name: Name) -> Bool {
  @own_names.has(name.key) and not @stands_for(name, own_name)
}

// True if something typed as `name` is of this type. The rule is written apart from the code.
pub spec fn TypeNames.means(self, name: Name, permit_type: Name) -> Bool {
  @stands_for(name, permit_type) or (not @own_names.has(name.key) and name.key == permit_type.key)
}

pub fn TypeNames.new() -> TypeNames { TypeNames {} }

// Fails at the first of the type's names that already stands for another type.
pub fn TypeNames.add(edit self, permit_type: PermitType) {
  spec own = permit_type.own_name
  claim fails
    == ((old self).is_taken(own, own)
      or any name in permit_type.other_names { (old self).is_taken(name, own) })
  claim if succeeds { @has(permit_type) }
  claim every key, own_name in old @own_names { @own_names.get(key) == own_name }
  claim every key, _ in @own_names { (old @own_names).has(key) or permit_type.has_key(key) }

  @add_name(permit_type.own_name, permit_type.own_name)
  for name in permit_type.other_names {
    // Adding this type's names takes none of them for another.
    invariant every other: Name { @is_taken(other, own) == (old self).is_taken(other, own) }

    @add_name(name, permit_type.own_name)
  }
}

fn TypeNames.add_name(edit self, name: Name, own_name: Name) {
  spec earlier = (old @own_names).get(name.key)
  claim fails == (old self).is_taken(name, own_name)
  claim @own_names.get(name.key) == (earlier else own_name)
  claim every key: Text {
    key == name.key or @own_names.get(key) == (old @own_names).get(key)
  }

  earlier_type = @own_names.get_or_insert(name.key, own_name)
  if earlier_type.key != own_name.key { fail NameTaken { name, earlier_type } }
}

// A name that the table doesn't have is a type of its own, which no task needs.
pub fn TypeNames.own_name(self, name: Name) -> Name { @own_names.get(name.key) else name }
