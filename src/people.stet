// Who signed a record.
import ./spelling { spelling_key }

// `key` is the same however the name was typed, so "Ann" can't verify the work of "ann".
pub type Person { pub readonly name: Text, pub readonly key: Text }

pub fn Person.named(name: Str) -> Person {
  claim result.key == spelling_key(name)

  Person { name, key: spelling_key(name) }
}

expect Person.named("Zoe\u{301}").key == Person.named("ZO\u{c9}").key
expect Person.named("ann").key != Person.named("anne").key
