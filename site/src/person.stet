// Names needn't differ, so wherever it matters who someone is, their address goes with theirs.
import ../../src/access { Person }

// The <bdi> keeps a name's right-to-left marks from reordering what follows it.
pub view Name(person: Person) { <strong><bdi>{person.name}</bdi></strong> }

pub view Address(person: Person) { <span class="address muted">{person.address}</span> }
