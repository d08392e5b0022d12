// The names of pieces of gear. Two spellings of one piece would be two locks, so every name is
// brought to one form before it's used.

pub type Piece = Text where is_piece_name(it)

pub data BadName { name: Text }

const lock_suffix = ".lock"

fn is_piece_name(name: Str) -> Bool {
  name.first_bytes(1) is not "" | "-" | "."
    and name.bytes.all(byte => byte is 'a'..='z' | '0'..='9' | '-' | '.')
}

// Brings a name as a person typed it to the form that its piece has.
pub fn spelling(name: Str) -> Text {
  name.lower_ascii().replace("_", " ").words().list().join("-")
}

// Reads names as a person typed them, and returns each piece once. They're sorted, so that two
// sessions that start together meet at their first common piece, and one of them gets through.
pub fn parse_all(names: [Text]) -> List<Piece> {
  claim if succeeds {
    every name in names {
      any piece in result { piece == spelling(name) }
    }
  }

  claim if succeeds {
    every piece in result {
      any name in names { piece == spelling(name) }
    }
  }

  // A session that listed a piece twice would wait for itself for ever.
  claim if succeeds {
    every at in 1..result.size { result[at - 1] < result[at] }
  }

  var pieces = List<Piece>()
  for at, name in names {
    invariant pieces.size == at and every done in 0..at { pieces[done] == spelling(names[done]) }

    pieces.push(Piece.of(spelling(name)) else fail BadName { name })
  }

  pieces.sort()
  pieces.dedup()
  pieces
}

pub fn file_name(piece: Piece) -> Text {
  claim result == "{piece}.lock"

  "{piece}{lock_suffix}"
}

// Returns none if the file isn't a piece's lock file.
pub fn of_file_name(name: Str) -> Piece? { Piece.of(try name.strip_suffix(lock_suffix)) }

test "different spellings of a piece are one piece" {
  expect parse_all(["recorder", "Big Gong", "big_gong", " big-gong "]) == ["big-gong", "recorder"]
}

test "a name that could be a path, or be spelled in two ways, is refused" {
  name = each("", " ", "..", "../gong", "a/b", ".hidden", "-x", "sléndro", "gong,recorder")
  expect parse_all(["gong", name]) fails BadName { name }
}

test "a lock file's name leads back to its piece" {
  expect of_file_name(file_name("mic.lock")) == "mic.lock"
  expect of_file_name("setlist.txt") is none
}
