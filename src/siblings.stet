// Keeps the names in one local folder apart.
import ./limits { Dialect }
import ./spelling { Spelling }

// Each name tries the numbers below this for itself. From here on, names share a count, so that
// thousands of collisions don't each start again from 1.
const first_shared_number = 10

pub type Siblings {
  keys: Set<Text> = Set(),
  next_numbers: Map<Int, Int> = Map(),  // by room
}

pub fn Siblings.new(dialect: Dialect, names: [Text]) -> Siblings {
  Siblings { keys: Set.of(names.map(name => dialect.limits.key(name))) }
}

// Adds a name as it is, unless it's illegal, too long or taken.
pub fn Siblings.keep(edit self, dialect: Dialect, name: Str, room: Int) -> Bool {
  dialect.allows_within(name, room) and @keys.add(dialect.limits.key(name))
}

// Adds a name that's no longer than `room`. Returns none once the numbers that fit are used up.
pub fn Siblings.add(edit self, dialect: Dialect, spelling: Spelling, room: Int) -> Text? {
  for number in 1..first_shared_number {
    name = spelling.numbered(dialect, number, room) else continue
    if @keys.add(dialect.limits.key(name)) { return name }
  }

  loop {
    number = @next_numbers.get(room) else first_shared_number
    if "{number}".size > room { return none }
    @next_numbers[room] = number + 1
    name = spelling.numbered(dialect, number, room) else continue
    if @keys.add(dialect.limits.key(name)) { return name }
  }
}
